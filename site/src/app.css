.page { max-width: 96rem; margin-inline: auto; padding: 0 clamp(0.75rem, 2.5vw, 2rem) 3rem }

.masthead { display: flex; align-items: center; gap: 0.25rem; padding-block: 1rem }
h1 { display: flex; flex: 1; align-items: center; gap: 0.6rem; font-size: clamp(1.1rem, 3.5vw, 1.6rem) }
h1 img { width: 1.4em }

.workspace, aside { display: grid; grid-template-columns: minmax(0, 1fr); align-items: start; gap: 1.25rem }

@media screen and (min-width: 56rem) {
  .workspace:has(aside) { grid-template-columns: 18.5rem minmax(0, 1fr) }
  aside { position: sticky; top: 1rem; max-height: calc(100dvh - 2rem); overflow-y: auto }
}

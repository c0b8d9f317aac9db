.page { max-width: 100rem; margin-inline: auto; padding: 0 clamp(0.75rem, 2vw, 2rem) 3rem }

.masthead {
  display: flex;
  flex-wrap: wrap;
  align-items: center;
  gap: 0.25rem 0;
  padding-block: 1rem;
}

h1 {
  display: flex;
  flex: 1;
  align-items: center;
  gap: 0.5rem;
  margin: 0;
  font-size: clamp(1.05rem, 4vw, 1.5rem);
}

h1 img { width: 1.4em }

.screens :global([role="tab"]) { font-size: 1rem }
.alert { margin-bottom: 1.25rem }
.panel { margin: 0; padding: 0 }
.to-preferences { display: none }

.workspace, aside {
  display: grid;
  grid-template-columns: minmax(0, 1fr);
  align-items: start;
  gap: 1.25rem;
}

@media screen and (width >= 56rem) {
  h1 { flex: 0 0 19.75rem }
  .screens { margin-inline-end: auto }
  .workspace:has(aside) { grid-template-columns: 18.5rem minmax(0, 1fr) }
  aside { position: sticky; top: 1rem; max-height: calc(100dvh - 2rem); overflow-y: auto }
}

@media screen and (width < 56rem) {
  .screens { order: 1; width: 100% }
  .workspace:not(.on-baskets) aside { order: 1 }

  /* The baskets go between the total and the preferences, and a button follows her down to those. */
  .on-baskets { reading-flow: grid-order }
  .on-baskets aside { display: contents }
  .on-baskets :global(#preferences) { order: 1 }

  .to-preferences {
    position: sticky;
    bottom: 0.75rem;
    display: flex;
    margin-inline: auto;
    border-radius: 2rem;
    background: var(--paper);
    box-shadow: 0 2px 10px #0004;
  }
}

@media print { .screens { display: none } }

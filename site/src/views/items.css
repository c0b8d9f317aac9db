small { display: block; color: var(--muted-foreground); font-weight: 400 }

.item { min-width: 7rem; white-space: normal }
.item button { font-weight: 600; text-align: start; text-decoration: none; white-space: normal }
.item button:hover { text-decoration: underline }

.shop-offers { display: flex; align-items: center; gap: 0.2rem }
.shop-offers > div { display: grid; gap: 0.15rem }

.tag { min-width: 4.6rem; padding: 0.15rem 0.4rem; border-radius: 0.35rem; line-height: 1.25 }
.tag small { font-size: 0.75rem }
.chosen { background: color-mix(in srgb, var(--shop) 15%, var(--paper)); font-weight: 600 }
.chosen span { color: color-mix(in srgb, var(--shop) 75%, var(--foreground)) }

@media screen and (width > 40rem) {
  .prices { max-height: max(20rem, 100dvh - 14.5rem) }
  .prices :global(:is(th, td)) { padding: 0.35rem 0.3rem }
  .prices :global(th), .prices :global(th *) { white-space: normal }
}

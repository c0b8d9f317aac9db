.basket, .receipt {
  display: grid;
  gap: 0.8rem;
  margin-bottom: 1.25rem;
  padding: 1rem 1.15rem 1.6rem;
  border-top: 0.35rem solid var(--shop);
  border-radius: 0.4rem 0.4rem 0 0;
  background: var(--paper);
  break-inside: avoid;
  overflow-wrap: anywhere;
}

@media screen {
  /* This tears the bottom edge, as on a till receipt. */
  .basket, .receipt {
    mask: conic-gradient(from -45deg at bottom, #0000, #000 1deg 89deg, #0000 90deg) 50% / 14px 100%;
  }
}

.copy { flex: none; margin-inline-end: -0.6rem }
.checkout { display: grid; gap: 0.4rem }
@media print { .copy, .checkout, .cancel, .sold-out { display: none } }

header { display: flex; align-items: start; justify-content: space-between; gap: 0.5rem }
h3 { color: var(--shop); font-family: var(--font-heading); font-size: 1.3rem }
small { display: block; color: var(--muted-foreground) }
ul { margin: 0; padding: 0; list-style: none }

.lines { columns: 16rem; column-gap: 2rem; margin-inline-start: -0.3rem }

.receipt .lines { margin-inline-start: 0 }
.receipt .badge { justify-self: start }

.lines li {
  display: flex;
  align-items: start;
  gap: 0.4rem;
  margin: 0;
  padding-bottom: 0.45rem;
  line-height: 1.35;
  break-inside: avoid;
}

.lines li > div { flex: 1 }
.lines li > .cost-and-stock { display: grid; flex: none; justify-items: end }
.sold-out { min-height: 1.5rem; color: var(--muted-foreground); font-size: 0.8rem; text-decoration: underline }
.name { font-weight: 500 }

/* The line's words tick its box too, which gives a finger more to aim at. */
.tick { display: flex; flex: 1; align-items: start; align-self: stretch; gap: 0.5rem; margin: 0; font: inherit }
.tick input { flex: none; margin-top: 0.2rem }
@media print { .tick input { display: none } }

@media screen {
  .left-out :is(.name, .amount) { color: var(--muted-foreground); text-decoration: line-through }
}

.ticked { margin: 0; font-size: 0.85rem }

dl {
  display: grid;
  grid-template-columns: 1fr;
  gap: 0.15rem;
  padding-top: 0.7rem;
  border-top: 1px dashed var(--input);
}

dd { margin: 0 }
dl div { display: flex; align-items: baseline; justify-content: space-between }
.total, .total dt { color: var(--foreground); font-size: 1.1rem; font-weight: 700 }

.track { height: 0.35rem; margin-bottom: 0.3rem; border-radius: 1rem; background: var(--accent) }
.track div { height: 100%; border-radius: inherit; background: var(--shop) }

.stretches {
  padding: 0.65rem 0.8rem;
  border-radius: 0.5rem;
  background: color-mix(in srgb, var(--shop) 9%, var(--paper));
  font-size: 0.8rem;
}

.stretches li { margin: 0.3rem 0 0; line-height: 1.3 }
.stretches b { display: block }

.stretches h4 {
  display: flex;
  align-items: center;
  gap: 0.35rem;
  margin-bottom: 0.3rem;
  color: var(--shop);
  font: 600 0.85rem var(--font-sans);
}

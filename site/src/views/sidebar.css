.grand-total {
  display: grid;
  padding: 1.1rem 1.25rem;
  border-radius: 0.75rem;
  background: #1b5442;
  color: #e3f1ea;
}

.grand-total strong { color: white; font: 700 2.6rem / 1.2 var(--font-heading) }
.grand-total p { margin: 0 }
.progress { margin-top: 0.5rem; padding-top: 0.5rem; border-top: 1px solid #ffffff40 }
.done { display: flex; align-items: center; gap: 0.35rem; font-weight: 700 }
.without { color: #ffd98e; font-weight: 600 }

.preferences { display: grid; gap: 0.85rem; outline: none }
.preferences > div { display: grid; gap: 0.5rem }
.preferences > * { margin: 0 }
.preferences > :not(h2) { padding-top: 0.85rem; border-top: 1px solid var(--border) }

header, .entry { display: flex; align-items: center; gap: 0.35rem }

h3 {
  display: flex;
  flex: 1;
  align-items: center;
  gap: 0.45rem;
  min-height: 1.5rem;
  margin: 0;
}

.entry > :first-child { flex: 1; min-width: 0; margin: 0; overflow-wrap: anywhere }
.entry small { display: block }
.badge { font-size: 0.8rem; font-weight: 600 }

/* It has a line to itself, under the first figure, so that it doesn't squeeze an item's name. */
.alone { order: 1; flex-basis: 100%; text-align: end }
.entry .alone { padding-inline-end: 2rem }
:is(header, .entry):has(.alone) { flex-wrap: wrap; row-gap: 0.1rem }

@media print {
  .grand-total, .grand-total * { background: none; color: black }
  .preferences { display: none }
}

.answer { display: grid; gap: 1.25rem; overflow-wrap: anywhere }
.answer, .placed { outline: none }
.placed { margin-top: 1.25rem }
.placed > h2 { margin: 0 }
.placed > p { margin: 0.2rem 0 0.9rem }
.baskets { columns: 19rem; column-gap: 1.25rem }

.summary { display: grid; gap: 0.5rem }
.summary > * { margin: 0 }
.summary h2 { font-size: clamp(1.35rem, 3vw, 1.9rem); line-height: 1.2 }
.saving b { color: var(--primary-text) }

.shares { display: flex; gap: 3px; height: 1.1rem; margin-top: 0.4rem }

.shares div {
  flex-basis: 0;
  border-radius: 0.25rem;
  background: var(--shop);
  transition: flex-grow 0.3s;
}

ul { margin: 0; padding: 0; list-style: none }
li { margin: 0 }
.legend { display: flex; flex-wrap: wrap; gap: 0.2rem 1.4rem }

.unavailable { border-color: var(--warning-mark); background: var(--warning-soft) }
.unavailable h3 { margin-bottom: 0.4rem; color: var(--warning); font-size: 1.15rem }
.unavailable ul { columns: 22rem }

.pin {
  display: grid;
  flex: none;
  place-items: center;
  width: 1.6rem;
  height: 1.6rem;
  min-height: 0;
  padding: 0;
  border-radius: 50%;
  color: var(--input);
}

.pin:hover { background: var(--accent); color: var(--shop) }
.pin[aria-pressed="true"] { background: var(--shop); color: var(--paper); rotate: 30deg }

@media print { .pin { display: none } }

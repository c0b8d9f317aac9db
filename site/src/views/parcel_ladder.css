.ladder { display: grid; margin-inline: -0.5rem }

label {
  display: flex;
  align-items: center;
  gap: 0.55rem;
  width: auto;
  margin: 0;
  padding: 0.35rem 0.5rem;
  border-radius: 0.45rem;
  cursor: pointer;
}

label:hover { background: var(--muted) }
label:has(:checked) { background: var(--selected); font-weight: 600 }

.title { flex: 1 }
.incomplete .outcome { color: var(--muted-foreground) }
small { display: inline; margin-inline-end: 0.3rem; color: var(--warning) }

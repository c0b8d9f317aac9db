.fields > label.name { flex: 2.5 }

.offers { display: grid; gap: 0.4rem }

.offer {
  display: grid;
  grid-template-columns: 10rem repeat(3, minmax(0, 1fr)) 1.75rem 1.75rem;
  align-items: center;
  gap: 0.2rem 0.4rem;
  min-width: 0;
  margin: 0;
  overflow-wrap: anywhere;
}

.offer > * { min-width: 0; margin: 0 }
.offer :global(.field-error) { grid-column: 1 / -1; order: 1 }
.headings { color: var(--muted-foreground); font-size: 0.8rem }

@media (width < 36rem) {
  .offer { grid-template-columns: repeat(3, minmax(0, 1fr)) 1.75rem 1.75rem }
  .offer > :first-child { grid-column: 1 / -1 }
  .headings > :first-child { display: none }
}

.notice {
  display: flex;
  flex-wrap: wrap;
  align-items: center;
  gap: 0.5rem;
  margin-bottom: 1.25rem;
  padding: 0.6rem 0.6rem 0.6rem 1.25rem;
  border: 1px dashed var(--input);
  border-radius: 0.75rem;
}

.notice p { flex: 1 1 20rem; margin: 0 }

.steps { max-width: 56rem; margin: 8vh auto 0; padding: 2rem }
.steps h2 { font-size: 2rem }

ol {
  display: grid;
  grid-template-columns: repeat(auto-fit, minmax(13rem, 1fr));
  gap: 2rem;
  margin: 1.5rem 0 0;
  padding: 0;
}

li {
  display: grid;
  grid-template-rows: auto 1fr auto;
  gap: 0.75rem;
  margin: 0;
  counter-increment: step;
}

li p { margin: 0; font-size: 1rem }

li::before {
  content: counter(step);
  color: var(--primary-text);
  font: 700 2rem var(--font-heading);
}

@media print { .notice { display: none } }

section { align-content: start; padding-top: .75rem; border-top: 2px solid var(--foreground) }
ul, ol { margin: 0; padding: 0; list-style: none }

.ingredients { display: grid; grid-template-columns: fit-content(40%) 1fr; column-gap: 1rem }

.ingredients li {
  display: grid;
  grid-column: 1 / -1;
  grid-template-columns: subgrid;
  margin: 0;
  padding-block: .55rem;
  border-bottom: 1px dotted var(--border);
}

.tip { display: block; font-weight: 600; color: var(--success) }

.steps { display: grid; gap: 1rem; counter-reset: step; font-size: 1.05rem; line-height: 1.6 }
.steps li { display: grid; grid-template-columns: 2.25rem 1fr; align-items: baseline; margin: 0 }

.steps li::before {
  counter-increment: step;
  content: counter(step);
  font: 700 1.4rem var(--font-heading);
  color: var(--primary-text);
}

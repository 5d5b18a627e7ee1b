.own { max-width: 46rem; padding: 0 }

li {
  display: grid;
  grid-template-columns: minmax(0, 1fr) auto;
  align-items: start;
  gap: 1rem;
  margin: 0;
  padding-block: .75rem;
}

li + li { border-top: 1px solid var(--border) }
.stack { --gap: .25rem }
.excerpt { overflow: hidden; text-overflow: ellipsis; white-space: nowrap }

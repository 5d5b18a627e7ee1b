.reviews { margin: .5rem 0; padding: 0 }

.reviews li {
  display: grid;
  grid-template-columns: auto minmax(0, 1fr);
  gap: .9rem;
  margin: 0;
  padding-block: 1rem;
}

.reviews li + li { border-top: 1px solid var(--border) }
.stack { --gap: .35rem }
.row { --gap: .5rem }
.badge { max-width: 100%; height: auto; white-space: normal }
.comment { max-width: 46rem; white-space: pre-line }

h1 { font-size: clamp(2rem, 5vw, 2.9rem); line-height: 1.1 }
.introduction { --gap: .75rem }
.summary { max-width: 40rem; font-size: 1.1rem; color: var(--muted-foreground) }

.recipe-text {
  display: grid;
  grid-template-columns: minmax(0, 2fr) minmax(0, 3fr);
  gap: 2rem 3.5rem;
  padding-top: 1.75rem;
  border-top: 1px solid var(--border);
}

@media (max-width: 50rem) {
  .recipe-text { grid-template-columns: minmax(0, 1fr) }
}

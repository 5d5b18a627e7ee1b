h1 { font-size: clamp(2rem, 5vw, 2.9rem); line-height: 1.1 }
.introduction { --gap: .75rem }
.summary { max-width: 40rem; font-size: 1.1rem; color: var(--muted-foreground) }

.opening {
  display: grid;
  grid-template-columns: minmax(0, 3fr) minmax(0, 2fr);
  align-items: center;
  gap: 1.25rem 3rem;
}

.scoreboard { margin-block: 1.5rem 2rem }
.prompt { display: grid; flex: 0 1 15rem; gap: .4rem; text-align: center }

.recipe-text {
  display: grid;
  grid-template-columns: minmax(0, 2fr) minmax(0, 3fr);
  gap: 2rem 3.5rem;
  margin-top: 2.5rem;
}

@media (max-width: 50rem) {
  .prompt { flex-grow: 1 }
  .opening, .recipe-text { grid-template-columns: minmax(0, 1fr) }
}

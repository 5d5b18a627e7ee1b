.headline { display: flex; align-items: center; gap: 1.25rem }
h2 { font-family: var(--font-sans); font-size: .78rem }
.average { flex: none; font: 700 clamp(3.2rem, 9vw, 5rem) / 1 var(--font-heading) }
p { margin: .15rem 0 0 }
.large { font-size: 1.5rem }
.unrated { font: 1.4rem / 1.6 var(--font-heading) }

.spread { display: grid; flex: 1 1 12rem; gap: .1rem; max-width: 22rem; margin: 0; padding: 0 }

.spread li {
  display: grid;
  grid-template-columns: max-content 1fr minmax(1.5rem, max-content);
  align-items: center;
  gap: .6rem;
  margin: 0;
  font-size: .85rem;
  color: var(--muted-foreground);
}

.track { height: .5rem; border-radius: 1rem; background: var(--accent) }
.track div { height: 100%; border-radius: inherit; background: var(--star) }

.revisions { display: flex; flex-basis: 100%; flex-wrap: wrap; gap: .4rem 1.25rem }

/* Where the rating and the button share a line, this goes under both. */
@media (min-width: 50rem) {
  .revisions { order: 1 }
}

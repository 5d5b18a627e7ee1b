.cards {
  display: grid;
  grid-template-columns: repeat(auto-fill, minmax(min(100%, 18rem), 1fr));
  gap: 2rem 1.5rem;
  padding: 0;
}

li { position: relative; display: grid; align-content: start; gap: .25rem; margin: 0 }
li > * { margin: 0 }
.eyebrow { margin-top: .5rem }
h3 { font: 700 1.4rem / 1.2 var(--font-heading) }
a { color: inherit; text-decoration: none }
a:hover { text-decoration: underline }

/* This stretches the link over the whole card. */
a::after { content: ""; position: absolute; inset: 0 }

.rating { display: flex; flex-wrap: wrap; align-items: center; gap: .4rem }
.rating small { color: var(--muted-foreground) }
.best { font-size: .9rem; font-weight: 600; color: var(--success) }

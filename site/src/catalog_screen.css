.masthead { padding-block: clamp(0rem, 2vw, 1.5rem) }
h1 { font-size: clamp(2rem, 5vw, 3.2rem); line-height: 1.1 }
em { color: var(--primary-text) }
.masthead p { max-width: 38rem; margin-top: .75rem; font-size: 1.1rem; color: var(--muted-foreground) }

.filters { display: flex; flex-wrap: wrap; gap: .5rem; margin-bottom: 1.5rem }
.filters input { flex: 6 1 18rem; width: auto; max-width: none }
.filters select { flex: 1 1 8rem; width: auto }

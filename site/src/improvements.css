.heading { justify-content: space-between }

.improvements {
  display: grid;
  grid-template-columns: repeat(auto-fill, minmax(min(100%, 24rem), 1fr));
  gap: .75rem;
  margin: 0;
  padding: 0;
}

li {
  display: flex;
  flex-wrap: wrap;
  align-items: center;
  gap: .5rem 1rem;
  margin: 0;
  padding: 1rem 1.25rem;
  border-radius: .75rem;
  background: var(--success-soft);
}

li > div { flex: 1 1 11rem }
h3 { font: 600 1.05rem var(--font-sans) }
p { margin: .2rem 0 0; font-size: .9rem; color: var(--muted-foreground) }
.name { --gap: .2rem .6rem }
.confirmed { background: var(--success); color: var(--paper) }
.adopt { flex: none; margin-inline-start: auto; background: var(--paper) }

.lead {
  display: flex;
  flex: none;
  align-items: center;
  gap: .35rem;
  font: 700 1.7rem var(--font-heading);
  color: var(--success);
}

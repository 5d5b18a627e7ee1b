.picker { gap: 0 }

.line {
  display: grid;
  grid-template-columns: 11rem minmax(0, 1fr);
  align-items: baseline;
  gap: .4rem 1rem;
  padding-block: .6rem;
  border-bottom: 1px dotted var(--border);
}

.line:has(:checked) > span { font-weight: 700 }
.ticks { display: flex; flex-wrap: wrap; align-items: center; gap: .4rem }

.tick {
  padding: .3rem .75rem .3rem .6rem;
  border: 1px solid var(--border);
  border-radius: 1rem;
  font-size: .9rem;
  cursor: pointer;
}

.tick:has(:checked) { border-color: var(--primary); background: var(--selected) }

@media (max-width: 40rem) {
  .line { grid-template-columns: minmax(0, 1fr) }
}

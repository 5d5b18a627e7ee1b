legend { font: 600 1.2rem var(--font-heading) }

.star-picker { display: flex; flex-wrap: wrap; align-items: center }
.star { position: relative; display: block; padding: .15rem; font-size: 2.3rem; line-height: 1; color: var(--no-star) }
.star.is-lit { color: var(--star) }
.star:hover { scale: 1.12 }
.star:has(:focus-visible) { outline: 2px solid var(--ring); border-radius: var(--radius) }
.star input { position: absolute; inset: 0; width: 100%; height: 100%; margin: 0; opacity: 0; cursor: pointer }
.star-word { margin-inline-start: .75rem }

.answers { display: grid; grid-template-columns: repeat(auto-fit, minmax(15rem, 1fr)); gap: .75rem }
.answer { padding: .9rem 1rem; border: 1px solid var(--border); border-radius: .75rem; cursor: pointer }
.answer:has(:checked) { border-color: var(--primary); background: var(--selected) }
.answer small { display: block }

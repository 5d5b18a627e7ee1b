.gap { display: inline-flex; align-items: center; gap: .5rem; vertical-align: middle; color: var(--muted-foreground) }
.gap strong { min-width: 2.4rem; text-align: end; white-space: nowrap }
.gap-helps { color: var(--success) }
.gap-hurts { color: var(--destructive) }
.gap-too_early .bar { opacity: .35 }

.axis {
  position: relative;
  width: clamp(6rem, 18vw, 16rem);
  height: 1.3rem;
  background: linear-gradient(var(--input), var(--input)) center / 1px 100% no-repeat;
}

.bar { position: absolute; inset-block: .3rem; left: 50%; border-radius: 2px; background: currentColor }
.bar.is-behind { left: auto; right: 50% }

/* Otherwise one long name pushes the other columns out of sight. */
@media (min-width: 50rem) {
  .name { max-width: 20rem; white-space: normal; overflow-wrap: break-word }
}

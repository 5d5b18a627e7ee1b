.cover { width: 100%; aspect-ratio: 16 / 9; border-radius: .75rem; object-fit: cover }

.cloth {
  --stripe: color-mix(in srgb, var(--dye) 17%, transparent);
  display: grid;
  place-items: center;
  background:
    repeating-linear-gradient(var(--stripe) 0 1.1rem, transparent 0 2.2rem),
    repeating-linear-gradient(90deg, var(--stripe) 0 1.1rem, transparent 0 2.2rem),
    var(--paper);
}

.cloth-main { --dye: #cf4a2e }
.cloth-soup { --dye: #2a8a8a }
.cloth-side { --dye: #5a9135 }
.cloth-breakfast { --dye: #4a7fc4 }
.cloth-baking { --dye: #c4801a }
.cloth-dessert { --dye: #b85488 }

.plate {
  display: grid;
  place-items: center;
  width: 7rem;
  height: 7rem;
  border-radius: 50%;
  outline: 2px solid var(--stripe);
  outline-offset: -.8rem;
  background: var(--paper);
  box-shadow: 0 3px 10px #0003;
  color: var(--dye);
}

.plate :global(svg) { width: 2.9rem; height: 2.9rem; stroke-width: 1.4 }

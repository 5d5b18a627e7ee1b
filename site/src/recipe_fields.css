hgroup { margin-top: .75rem }
input, textarea { width: 100% }
.figures { display: grid; grid-template-columns: 3fr 2fr 2fr; gap: .75rem }
.method { min-height: 10rem }

.ingredient {
  display: grid;
  flex: 1;
  grid-template-columns: minmax(0, 2fr) minmax(0, 5fr) auto;
  align-items: start;
  gap: .5rem;
}

.ingredient-rows :global(li) { padding: 0; border: 0; background: none; box-shadow: none }

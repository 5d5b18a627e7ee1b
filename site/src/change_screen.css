.back { display: flex; align-items: center; gap: .4rem; width: fit-content }
.eyebrow a { color: inherit }
.scoreboard { max-width: 46rem }

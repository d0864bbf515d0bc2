.scoreboard {
  display: grid;
  grid-template-columns: minmax(0, 1fr) minmax(0, 1fr);
  gap: 1rem 2.5rem;
  align-items: center;
}

h2 { margin-block: 0.15rem 0.5rem; font-size: clamp(1.5rem, 2.4vw, 2.1rem); line-height: 1.12 }
#standing { display: flex; flex-wrap: wrap; gap: 0.3rem 0.6rem; align-items: center }

.totals {
  display: grid;
  grid-template-columns: fit-content(9rem) 1fr repeat(3, minmax(3.8rem, auto));
  gap: 0.3rem 0.75rem;
  font-variant-numeric: tabular-nums;
}

ul, li, .key {
  display: grid;
  grid-column: 1 / -1;
  grid-template-columns: subgrid;
  row-gap: 0.3rem;
  align-items: center;
  margin: 0;
  padding: 0;
}

.totals span { text-align: end }
.key { color: var(--muted-foreground); font-size: 0.75rem }
.key span:first-child { grid-column: 3 }
strong { color: var(--candidate) }
.finish { font-weight: 700 }
.bar { display: flex; height: 1.1rem }
.counted { background: var(--candidate) }

.projected {
  background: repeating-linear-gradient(135deg, var(--candidate) 0 1.5px, transparent 1.5px 5px);
  box-shadow: inset 0 0 0 1px var(--candidate);
}

@media (width < 60rem) {
  .scoreboard { grid-template-columns: minmax(0, 1fr) }
}

@media (width < 36rem) {
  .totals { column-gap: 0.3rem }
  strong { grid-column: 1 / 3 }
  .bar { grid-area: 2 / 1 / auto / -1; height: 0.6rem }
}

.segmented { flex-wrap: wrap; max-width: 100%; height: auto }
.figures { display: grid; grid-template-columns: 1.15fr 1fr 1fr; gap: 0.75rem; margin: 0 }
.figures div { min-width: 0 }
dt, dd { margin: 0; color: var(--muted-foreground); font-size: 0.78rem; font-weight: 400 }

dt + dd {
  color: var(--candidate, var(--foreground));
  font-size: clamp(1rem, 1.9vw, 1.6rem);
  font-variant-numeric: tabular-nums;
  font-weight: 700;
  line-height: 1.25;
}
.empty { flex: 1; align-content: center }

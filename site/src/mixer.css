.sliders {
  display: grid;
  grid-template-columns: fit-content(9rem) minmax(0, 1fr) 4.9rem 4.4rem;
  gap: 0.45rem 0.7rem;
  outline: none;
  font-variant-numeric: tabular-nums;
}

.sliders > * { grid-column: 1 / -1 }
.heading { display: flex; flex-wrap: wrap; gap: 0 1rem; align-items: baseline; justify-content: space-between }
.heading p { font-size: 0.8rem }
h3 { font-size: 1.1rem }

.slider, .echo { display: grid; grid-template-columns: subgrid; align-items: center }
.slider { --color: var(--candidate, var(--foreground)) }
strong, label, #echo-label { color: var(--color); font-weight: 700 }
.votes { text-align: end }
.ballots, .percentage { display: flex; gap: 0.2rem; align-items: center }
.ballots { grid-column: span 2; white-space: nowrap }
.ballots input, .percentage input { width: 3.8rem; min-width: 0; min-height: 0; padding: 0.2rem 0.4rem; text-align: end }
.ballots input { flex: 1; font-weight: 700 }
.track { position: relative; display: grid }
.ends { display: flex; justify-content: space-between; color: var(--muted-foreground); font-size: 0.7rem; line-height: 1 }

[type="range"] {
  width: 100%;
  height: 1.5rem;
  margin: 0;
  appearance: none;
  background: linear-gradient(to right, var(--color) var(--filled), var(--border) 0) center / 100% 6px no-repeat;
  cursor: pointer;
}

[type="range"]:disabled { opacity: 0.35; cursor: default }

[type="range"]::-webkit-slider-thumb {
  width: 18px;
  height: 18px;
  border: 4px solid var(--color);
  border-radius: 50%;
  appearance: none;
  background: var(--card);
  box-shadow: none;
}

[type="range"]::-moz-range-thumb {
  width: 10px;
  height: 10px;
  border: 4px solid var(--color);
  border-radius: 50%;
  background: var(--card);
}

/* This is the other half of `finish_typing` in number_field.stet. A typed number may move the thumb
   from under a press, so that counts as one on the track. */
.sliders:has([inputmode]:focus) [type="range"]::-webkit-slider-thumb { pointer-events: none }

/* The middle of the thumb stops half a thumb from each end, so the mark's scale does too. */
.marks { position: absolute; inset: 0 9px; pointer-events: none }
.mark { position: absolute; inset-block: calc(50% - 0.8rem); width: 3px; translate: -50%; background: var(--foreground) }

.echo { margin-top: 0.25rem }
.echo div { display: flex; flex-wrap: wrap; grid-column: 2 / -1; gap: 0.3rem }
.echo button { max-width: 100%; border-radius: 1rem; white-space: normal }
.echo [aria-pressed="true"] { background: var(--foreground); color: var(--card) }
.need { margin-top: 0.35rem; padding-inline-start: 0.6rem; border-inline-start: 3px solid var(--foreground) }

@media (width < 36rem) {
  .sliders { grid-template-columns: minmax(0, 1fr) 4.9rem 4.4rem }
  .echo div { grid-column: 1 / -1; margin-top: 0.3rem }
  .track { grid-area: 2 / 1 / auto / -1 }
  [type="range"] { height: 2.25rem }
}

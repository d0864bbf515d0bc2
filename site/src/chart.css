.chart { display: flex; flex: 1; flex-direction: column; margin: 0 }
figcaption, .axis-title, .level, .tick { margin: 0; color: var(--muted-foreground); font-size: 0.75rem }
.axis-title { text-align: end }
#plot { position: relative; flex: 1; min-height: 17rem; margin: 0.6rem 0.5rem 1.4rem 2rem; user-select: none }
#plot > * { position: absolute }
svg { width: 100%; height: 100% }
.zone { fill: color-mix(in srgb, var(--candidate) 15%, var(--card)) }
polyline { fill: none; stroke: var(--foreground); stroke-width: 2.5; vector-effect: non-scaling-stroke }

.level { inset-inline: 0; border-top: 1px solid color-mix(in srgb, var(--foreground) 10%, transparent) }
.level span { position: absolute; right: calc(100% + 0.4rem); translate: 0 -50% }
.tick { top: calc(100% + 0.2rem); translate: -50%; white-space: nowrap }

.beyond { inset-block: 0; background: color-mix(in srgb, var(--card) 65%, transparent) }
.below { left: 0; border-right: 1px dashed var(--input) }
.above { right: 0; border-left: 1px dashed var(--input) }
.beyond span { position: absolute; color: var(--muted-foreground); font-size: 0.7rem; writing-mode: vertical-rl }
.below span { bottom: 0.5rem; left: max(0px, 100% - 1.2rem); rotate: 180deg }
.above span { top: 0.5rem; right: max(0px, 100% - 1.2rem) }

.zone-name { max-width: 70%; color: var(--candidate); font-weight: 700 }
.passes { top: 0.5rem; right: 13%; text-align: end }
.holds { bottom: 0.5rem; left: 13% }

.line-name {
  padding: 0 0.5rem;
  border-radius: 1rem;
  translate: -50% -50%;
  background: var(--foreground);
  color: var(--card);
  font-size: 0.72rem;
  font-weight: 700;
  white-space: nowrap;
}

.pin { translate: -50% -50% }

#dot {
  width: 1.6rem;
  height: 1.6rem;
  min-height: 0;
  border: 3px solid var(--studio);
  border-radius: 50%;
  translate: -50% -50%;
  background: var(--on-air);
  box-shadow: 0 0 0 6px color-mix(in srgb, var(--on-air) 40%, transparent);
  cursor: grab;
  touch-action: none;
}

#dot:active { cursor: grabbing }

/* This gives a finger more to aim at. */
#dot::before { position: absolute; inset: -0.75rem; content: "" }
#dot span { position: absolute; top: 1.8rem; left: 50%; translate: -50%; font-size: 0.75rem; white-space: nowrap }

@media (width < 36rem) {
  .tick { font-size: 0.65rem }
}

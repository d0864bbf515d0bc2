.gain { display: inline-flex; gap: 0.5rem; align-items: center; color: var(--candidate) }
.gain b { min-width: 3.4rem }
.scale { display: flex; justify-content: end; width: 16vw; max-width: 14rem }
.scale i { height: 0.7rem; background: var(--candidate) }

@media (width >= 60rem) {
  .link { white-space: nowrap }
}

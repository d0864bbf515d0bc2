.masthead, main { padding-inline: max(clamp(0.75rem, 2.5vw, 2rem), 50% - 44rem) }

.masthead {
  display: flex;
  flex-wrap: wrap;
  gap: 0 2rem;
  align-items: center;
  min-height: 3.25rem;
  background: var(--studio);
  color: var(--studio-text);
}

h1 { font-size: clamp(1rem, 4vw, 1.25rem) }
h1 em { color: var(--on-air) }
.screens { border: 0; background: none; box-shadow: none }
.tools { display: flex; margin-inline-start: auto }
main { padding-block: 1.25rem 4rem }
main, .screen { display: grid; grid-template-columns: minmax(0, 1fr); gap: 1.25rem }
.pair { display: grid; grid-template-columns: repeat(auto-fit, minmax(min(29rem, 100%), 1fr)); gap: 1.25rem }

/* It's always in view, and at the foot so that it moves nothing under a drag. */
#unsaved { position: sticky; bottom: 0; z-index: 10; border-radius: 0 }

@media (width < 46rem) {
  .masthead { column-gap: 0; padding-top: 0.4rem }
  .screens { order: 1; width: 100% }
}

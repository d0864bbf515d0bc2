@import "stet/look";

@palette { color: #2b3a67; gray: warm; buttons: ink }

:root {
  --font-heading: "Iowan Old Style", Charter, Georgia, "Liberation Serif", serif;
  --radius: 6px;
  --studio: #171e30;
  --studio-text: #f4f1ea;
  --on-air: #f3bd5b;
}

html, body { background: light-dark(#f5f2eb, #100f0e); overflow-wrap: break-word }
h1, h2, h3, p { margin: 0 }
dialog h2 { margin-bottom: 0.9rem; font-size: 1.3rem }
h2, h3 { font-family: var(--font-heading) }

/* The race is invented, so the first two colors aren't any party's red and blue. */
.candidate-0 { --candidate: light-dark(#0b7078, #4cc4cc) }
.candidate-1 { --candidate: light-dark(#bd4b0c, #ff9a57) }
.candidate-2 { --candidate: light-dark(#7352b5, #b69cf2) }
.candidate-3 { --candidate: light-dark(#5a7214, #aecb55) }
.candidate-4 { --candidate: light-dark(#b52d72, #f585bd) }
.candidate-5 { --candidate: light-dark(#4d5d78, #a3b4d0) }

.eyebrow {
  color: var(--muted-foreground);
  font-size: 0.75rem;
  font-weight: 700;
  letter-spacing: 0.08em;
  text-transform: uppercase;
}

.panel {
  display: flex;
  flex-direction: column;
  gap: 0.8rem;
  min-width: 0;
  padding: 1rem clamp(0.75rem, 2vw, 1.25rem);
  border: 1px solid var(--border);
  border-radius: 10px;
  background: var(--card);
}

.panel tr { --row-background: var(--card) }
.panel th { background: var(--card) }
.panel > header { display: flex; flex-wrap: wrap; gap: 0.25rem 0.75rem; align-items: baseline }
.panel > header h2 { font-size: 1.3rem }
.panel > header p { color: var(--muted-foreground) }

/* A saved scenario's number, on its card and on the chart. */
.pin {
  display: grid;
  flex: none;
  place-content: center;
  width: 1.35rem;
  height: 1.35rem;
  min-height: 0;
  border: 1.5px solid var(--foreground);
  border-radius: 50%;
  background: var(--card);
  font: 700 0.72rem var(--font-sans);
}

.fields { display: grid; grid-template-columns: repeat(auto-fit, minmax(7rem, 1fr)); gap: 0.75rem; align-items: end }
.fields label { min-width: 0; margin: 0 }
.fields legend { font-weight: 700 }

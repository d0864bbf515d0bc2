section { display: grid; grid-template-columns: minmax(0, 1fr); gap: 0.75rem; outline: none }

.prompter {
  display: flex;
  flex-wrap: wrap;
  gap: 1rem 2.5rem;
  align-items: center;
  padding: 1rem clamp(0.75rem, 2vw, 1.5rem);
  border-radius: 10px;
  background: var(--studio);
  color: var(--studio-text);
}

.prompter > div { flex: 99 1 28rem; min-width: 0 }
#presenter-title { margin-bottom: 0.3rem; color: var(--on-air); font-family: inherit }
#sentence { font: clamp(1.1rem, 1.6vw, 1.35rem) / 1.35 var(--font-heading) }
form { display: grid; flex: 1 1 13rem; gap: 0.5rem }
form button { width: 100% }

ol { display: grid; grid-template-columns: repeat(auto-fill, minmax(min(22rem, 100%), 1fr)); gap: 0.75rem; margin: 0; padding: 0 }
li { margin: 0 }
.open { border-color: var(--on-air); box-shadow: 0 0 0 2px var(--on-air) }
h3 { display: flex; gap: 0.5rem; align-items: center; font-size: 1.1rem; overflow-wrap: anywhere }
dl { display: flex; flex-wrap: wrap; gap: 0.25rem 1.5rem; margin: 0 }
dt { color: var(--candidate); font-size: 0.78rem; font-weight: 700 }
dd { margin: 0; font-variant-numeric: tabular-nums }
blockquote { flex: 1; margin: 0; padding: 0; border: 0; color: inherit; font: 1.05rem / 1.4 var(--font-heading) }

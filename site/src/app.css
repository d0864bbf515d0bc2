.masthead, main { padding-inline: max(clamp(0.75rem, 2.5vw, 2rem), 50% - 44rem) }

.masthead {
  display: flex;
  flex-wrap: wrap;
  gap: 0 2rem;
  align-items: center;
  min-height: 3.25rem;
  background: #161b28;
  color: #f4f1ea;
}

h1 { font-size: clamp(1rem, 4vw, 1.25rem) }
h1 em { color: #f3bd5b }
.tools { display: flex; margin-inline-start: auto }
main { display: grid; grid-template-columns: minmax(0, 1fr); gap: 1.25rem; padding-block: 1.25rem 4rem }
.pair { display: grid; grid-template-columns: repeat(auto-fit, minmax(min(29rem, 100%), 1fr)); gap: 1.25rem }

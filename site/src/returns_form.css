.returns { width: min(78rem, 100vw - 2rem); max-width: none }
form { margin-top: 1rem }
textarea { min-height: 6rem; max-height: 11rem; font-family: ui-monospace, monospace; text-overflow: clip; white-space: pre }
#returns-help, #corrections-help { font-size: 0.85rem }
#stale { display: flex; flex-wrap: wrap; gap: 0.5rem 1rem; align-items: center }

fieldset { display: grid; gap: 0.5rem }
fieldset > button { justify-self: start }
.entrant { display: flex; gap: 0.5rem; align-items: center }
.entrant::before { flex: none; width: 0.8rem; height: 0.8rem; border-radius: 50%; background: var(--candidate); content: "" }
.entrant input { flex: 1; min-width: 0 }

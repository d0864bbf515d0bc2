/* The labels share one row and the messages the next, so that a message moves no other field. */
.count-field { display: grid; grid-row: span 2; grid-template-rows: subgrid; row-gap: 0; align-items: end; min-width: 0 }
small { display: none; align-self: start; margin-top: 0.25rem; color: var(--destructive) }
.count-field:not(.typing) label:has(:invalid) + small { display: block }

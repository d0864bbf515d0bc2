#problems { display: block; max-height: 14rem; overflow-y: auto; margin: 0; list-style: none }
#outcome { display: flex; flex-wrap: wrap; gap: 0.25rem 0.75rem; align-items: center }
#outcome strong { min-width: 0; font: 700 1.2rem var(--font-heading) }

/* A figure goes on two lines before the table has to scroll sideways. */
.figure { white-space: normal }
.figure > * { display: inline-block; white-space: pre }

ol { margin: 0; padding: 0; list-style: none }
li { margin: 0; padding-block: 0.6rem; border-top: 1px solid var(--border) }
li:last-child { padding-bottom: 0 }
#latest-drop { padding-block: 0.5rem }

.drop-line { display: flex; gap: 1rem; align-items: center; justify-content: space-between }
.drop-line p { min-width: 0; font: 1.05rem / 1.4 var(--font-heading) }
.drop-line button { flex: none }

/* The names have no colors, since a later lineup may have given theirs to someone else. */
dl, dl div { display: flex; flex-wrap: wrap; gap: 0.1rem 1.5rem; margin: 0 }
dl div { column-gap: 0.4rem; align-items: baseline; min-width: 0 }
dt { min-width: 0; color: var(--muted-foreground) }
dd { margin: 0; font-variant-numeric: tabular-nums }

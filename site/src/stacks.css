.stacks { display: flex; gap: 0.6rem; overflow-x: auto; padding-bottom: 0.2rem }
.district { flex: 1 0 auto }
.piles { display: flex }

/* A long name is cut short, and doesn't widen its district. */
.district p {
  contain: inline-size;
  overflow: hidden;
  margin-top: 0.15rem;
  padding-top: 0.15rem;
  border-top: 1px solid var(--input);
  font-size: 0.75rem;
  font-weight: 700;
  text-align: center;
  text-overflow: ellipsis;
  white-space: nowrap;
}

.pile { display: block; flex: 1 0 2.35rem; width: 2.35rem; padding: 0.3rem 0 0; border-radius: 5px; outline-offset: -2px }
.pile:hover, .pile[aria-pressed="true"], .echoed { background: color-mix(in srgb, var(--foreground) 8%, transparent) }
.room { position: relative; display: block; width: min(100% - 0.5rem, 6rem); height: 9rem; margin-inline: auto }

/* The strip scrolls to the picked stack's room. These margins reach past both ends of the window, so
   the page has no need to scroll too. */
.room { scroll-margin: 1000vh 3rem }

.ceiling, .paper { position: absolute; inset: auto 0 0 }
.ceiling { border: 1px dashed var(--input); border-bottom: 0 }
.paper { display: flex; mask: repeating-linear-gradient(to top, #000 0 3px, #0005 3px 4px) }
.paper span { background: var(--candidate) }

.kind {
  display: block;
  margin-top: 0.25rem;
  border-radius: 0 0 5px 5px;
  color: var(--muted-foreground);
  font-size: 0.7rem;
  line-height: 1.7;
  text-align: center;
}

[aria-pressed="true"] .kind { background: var(--foreground); color: var(--card); font-weight: 700 }
.echoed .kind { box-shadow: inset 0 0 0 1.5px var(--foreground); color: var(--foreground); font-weight: 700 }

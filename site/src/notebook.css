/* The table and its badges are drawn by other files' views, so they're reached by :global. */
.notebook { --background: transparent }
.notebook :global(:is(th, td)) { padding: 0.25rem 0.4rem; vertical-align: middle }
.notebook :global(:is(th, td):first-child) { width: 5rem; text-align: center }
.notebook :global(.seen) { display: inline-grid; grid-template-columns: auto auto }
.notebook :global(.pace) { grid-column: 2 }

/* In style.css's columns, the desk is narrow on a phone, and again where it only just fits beside
   the wheel. */
@media (width < 38rem), (56rem <= width < 75rem) {
  .notebook :global(:is(th, td)) { padding-inline: 0.1rem; font-size: min(0.72rem, 3.1vw); text-align: center }
  .notebook :global(:is(th, td):first-child) { width: 3.6rem }
  .notebook :global(.seen) { display: inline-flex; flex-direction: column; gap: 0.1rem; font-size: min(0.68rem, 3vw) }
}

@media (width < 24rem) {
  .notebook :global(:is(th, td):first-child) { width: auto }
  .notebook :global(td) button { gap: 0.1rem; padding-inline: 0.2rem }
}

/* On a phone in large type, a burst's bands no longer fit on one line. So they wrap, each under its
   own name. */
@media (width < 20rem) {
  .notebook :global(thead) { display: none }
  .notebook :global(tr) { display: grid; grid-template-columns: repeat(3, 1fr); border-top: 1px solid var(--border) }
  .notebook :global(:is(td, .seen)) { height: auto; border: 0; font-size: 0.72rem }
  .notebook :global(td:first-child) { grid-column: 1 / -1; text-align: start }
  .notebook :global(td + td)::before { content: attr(data-label); display: block; color: var(--muted-foreground) }
}

.bank { max-height: 80vh; }
.bank :global(:is(th, td)) { padding-inline: 8px; }

/* A press on a cell focuses the grid. If that scrolled the page, the press would end on another
   row, so this margin makes the grid count as in view already. */
.bank, .bank :global([role="grid"]) { scroll-margin-block: 100vh; }

.usage { display: inline-flex; gap: 6px; align-items: center; }
.available { min-width: 1.3rem; }
.meter { width: 2.2rem; height: 6px; overflow: hidden; border-radius: 3px; background: var(--wash); }
.meter i { display: block; height: 100%; background: var(--solid); }

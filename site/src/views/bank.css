.bank { max-height: 80vh; }
.bank :global(:is(th, td)) { padding-inline: 8px; }

/* The grid gives all its spare room to the last column. Here it goes to the names. */
.bank :global(th:nth-child(1)) { width: 25%; }
.bank :global(th:nth-child(2)) { width: auto; }
.bank :global(th:last-child) { width: 84px; }

/* A press on a cell focuses the grid. If that scrolled the page, the press would end on another
   row, so this margin makes the grid count as in view already. */
.bank, .bank :global([role="grid"]) { scroll-margin-block: 100vh; }

/* The bank gives the grid's news itself, with the count put right. */
.bank ~ :global(.grid-news) { display: none; }
.news { min-height: 1lh; margin: 8px 0 0; }

.usage { display: inline-flex; max-width: 100%; gap: 6px; align-items: center; }
.available { flex: none; min-width: 1.3rem; }
.meter { width: 1.6rem; height: 6px; overflow: hidden; border-radius: 3px; background: var(--wash); }
.meter i { display: block; height: 100%; background: var(--solid); }

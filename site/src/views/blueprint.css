.group { font-weight: 650; }
.label { display: grid; }
.label > span { overflow: hidden; text-overflow: ellipsis; }
.label:has(.guarantee) { margin-block: -8px; line-height: 1.2; }

/* Figures that have no room on one line take another, so none is cut off in any font. */
.cell { display: flex; flex-wrap: wrap; gap: 0 10px; align-items: baseline; font-variant-numeric: tabular-nums; }
.sum { flex: none; min-width: 1.2rem; text-align: end; }
small { color: var(--muted-foreground); font-weight: 400; white-space: normal; }

.blueprint :global(tr:has(.group)) { --row-background: var(--secondary); }
.blueprint :global(:is(th, td)) { padding-inline: 8px; }

/* The table gives all its spare room to the last column. Here the versions share it. */
.blueprint :global(th:not(:first-child)) { width: auto; }

@media print {
  button { display: none; }

  /* Paper can't be scrolled, so all the versions share what the names leave. */
  .blueprint :global(table) { table-layout: fixed; }
  .blueprint :global(th:first-child) { width: 24%; }
  .blueprint :global(:is(th, td)) { padding-inline: 4px; }
  .blueprint :global(:is(th, td):not(:first-child)) { border-inline-start: 1px solid var(--border); }
  .blueprint :global(tr) { break-inside: avoid; }
  .cell small { font-size: 0.72rem; word-spacing: -0.08em; }
}

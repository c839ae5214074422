.group { font-weight: 650; }
.label { display: grid; }
.label > span { overflow: hidden; text-overflow: ellipsis; }
.label:has(.guarantee) { margin-block: -8px; line-height: 1.2; }
.cell { display: inline-flex; gap: 10px; align-items: baseline; font-variant-numeric: tabular-nums; }
.sum { min-width: 1.2rem; text-align: end; }
small { color: var(--muted-foreground); font-weight: 400; }

.blueprint :global(tr:has(.group)) { --row-background: var(--secondary); }
.blueprint :global(:is(th, td)) { padding-inline: 8px; }

/* The table gives all its spare room to the last column. Here the versions share it. */
.blueprint :global(th:not(:first-child)) { width: auto; }

@media print {
  button { display: none; }
}

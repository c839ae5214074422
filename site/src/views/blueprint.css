.group { font-weight: 650; }
.cell { display: inline-flex; gap: 10px; align-items: baseline; font-variant-numeric: tabular-nums; }
.sum { min-width: 1.2rem; text-align: end; }
small { color: var(--muted-foreground); font-weight: 400; }

.blueprint :global(tr:has(.group)) { --row-background: var(--secondary); }
.blueprint :global(:is(th, td)) { padding-inline: 8px; }

@media print {
  button { display: none; }
}

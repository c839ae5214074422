.sheet { padding-top: 8px; }
.sheet :global([role="tabpanel"]) { padding-top: 6px; }
.sheet :global(.hint) { margin-block: 8px 12px; color: var(--muted-foreground); font-size: 0.86rem; }

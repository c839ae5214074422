.preview { max-width: calc(100vw - 20px); max-height: 90dvh; }
h2 { overflow-wrap: anywhere; }
.preview :global(h3) { margin: 14px 0 4px; color: var(--muted-foreground); font: 600 0.75rem var(--font-sans); letter-spacing: 0.06em; text-transform: uppercase; }

footer { position: sticky; bottom: -24px; margin-bottom: -12px; padding-block: 12px; background: var(--popover); }

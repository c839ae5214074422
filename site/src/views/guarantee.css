.trial { width: 34rem; max-width: calc(100vw - 20px); max-height: 90dvh; overflow-wrap: anywhere; }
h3 { margin: 14px 0 4px; color: var(--muted-foreground); font: 600 0.75rem var(--font-sans); letter-spacing: 0.06em; text-transform: uppercase; }

ul, p { margin: 0; font-size: 0.92rem; }
ul { padding-inline-start: 18px; }

footer { position: sticky; bottom: -24px; margin-bottom: -12px; padding-block: 12px; background: var(--popover); }

.attention { padding-bottom: 10px; outline: none; }
h2 { display: flex; gap: 8px; align-items: center; font-size: 1.15rem; }
h2 .badge { font-family: var(--font-sans); }
.all-clear { color: var(--success); }
.all-clear + p { margin-block: 6px 10px; }

ul { margin: 10px 0 0; padding: 0; list-style: none; }
li { display: grid; gap: 2px; margin: 0; padding-block: 11px; border-top: 1px solid var(--border); }

h3 { display: flex; gap: 8px; align-items: baseline; justify-content: space-between; font: 650 0.92rem var(--font-sans); }
h3 .link { min-width: 0; color: inherit; font: inherit; text-align: start; text-decoration: none; white-space: normal; overflow-wrap: anywhere; }
h3 .link:hover { text-decoration: underline; }
h3 .badge { flex: none; }

p { margin: 0; color: var(--muted-foreground); font-size: 0.86rem; line-height: 1.45; overflow-wrap: anywhere; }
.row { --gap: 6px; margin-top: 5px; }

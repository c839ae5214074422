.inspector { display: grid; gap: 12px; padding-top: 10px; border-top: 4px solid var(--solid); font-size: 0.92rem; }

header { display: flex; align-items: center; justify-content: space-between; margin-bottom: -6px; }
h2 { color: var(--ink); font: 650 0.85rem var(--font-sans); overflow-wrap: anywhere; }

.basics { display: grid; grid-template-columns: minmax(0, 1fr) 5.6rem; gap: 10px; }
input:not([type="checkbox"]) { width: 100%; min-width: 0; }
.share { margin: -4px 0 0; color: var(--muted-foreground); font-size: 0.85rem; }
.note { margin: 0; padding: 8px 10px; border-radius: 6px; background: var(--warning-soft); font-size: 0.85rem; line-height: 1.4; }

fieldset { display: grid; grid-template-columns: repeat(3, minmax(0, 1fr)); gap: 0 10px; }
fieldset.guarantee { grid-template-columns: repeat(2, minmax(0, 1fr)); }
legend { margin-bottom: 4px; }
fieldset label { color: var(--muted-foreground); font-size: 0.82rem; font-weight: 400; }
fieldset input { color: var(--foreground); }
small { color: var(--muted-foreground); }

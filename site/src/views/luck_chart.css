.luck { display: inline-flex; flex: none; gap: 6px; align-items: center; }
svg { width: 176px; height: 44px; }
.band { fill: var(--wash); }
.bar { fill: var(--solid); }
.axis { stroke: var(--input); }
text { fill: var(--muted-foreground); font-size: 9px; text-anchor: middle; }
.error { width: 4.8rem; font-size: 0.85rem; text-align: end; white-space: nowrap; }
.note { margin-top: 12px; color: var(--muted-foreground); font-size: 0.8rem; line-height: 1.4; }

@media (width < 720px) {
  svg { width: 132px; height: 33px; }
}

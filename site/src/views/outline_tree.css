.outline { font-size: 0.92rem; }

.figures {
  flex: 1;
  display: flex;
  gap: 10px;
  align-items: center;
  min-width: 0;
  font-variant-numeric: tabular-nums;
}

/* The name comes first. A row that has no room for its badges or its guarantee beside that grows. */
.name { flex: 1; display: flex; flex-wrap: wrap; gap: 1px 8px; align-items: center; min-width: 0; }
.branches .name { padding-block: 2px; }
.branches :global([role="treeitem"]) { height: auto; min-height: 28px; }
.words { overflow: hidden; text-overflow: ellipsis; white-space: nowrap; }
.name .badge { flex: none; }
.scored { background: var(--wash); color: var(--ink); }
.guarantee { color: var(--ink); font-size: 0.8rem; white-space: normal; }

.weight, .ideal { flex: none; width: 3.4rem; color: var(--muted-foreground); text-align: end; }

.counts { display: flex; gap: 3px; margin-inline-start: 8px; }
.counts > span { position: relative; width: 2rem; border-radius: 4px; line-height: 24px; text-align: center; }
.branches .counts > span { background: var(--wash); color: var(--ink); }
.branches .group .counts > span { background: var(--easy); color: var(--foreground); font-weight: 600; }
.branches .counts > span.zero { background: none; color: var(--muted-foreground); box-shadow: inset 0 0 0 1px var(--border); }

.group .words { color: var(--ink); font-weight: 650; }

.heading, .total { padding: 8px; }
.heading { margin-bottom: 4px; border-bottom: 1px solid var(--border); color: var(--muted-foreground); font-size: 0.8rem; }
.total { margin-top: 4px; border-top: 1px solid var(--border); font-weight: 650; }

footer { display: flex; flex-wrap: wrap; gap: 8px 14px; align-items: center; margin-top: 8px; }

/* Where the side column leaves the least room, many versions' figures close up for the names. */
@media (1060px <= width < 1200px) {
  .figures:has(.counts > :nth-child(6)) :is(.weight, .ideal) { width: 3rem; }
  .counts:has(> :nth-child(6)) { gap: 2px; margin-inline-start: 2px; }
  .counts:has(> :nth-child(6)) > span { width: 1.7rem; }
}

/* On a phone, a row's figures go under its name. */
@media (width < 720px) {
  .figures { flex-wrap: wrap; gap: 0 6px; justify-content: end; }
  .branches .figures { padding-block: 3px; }
  .name { flex-basis: 100%; }
  .weight, .ideal { width: 2.8rem; font-size: 0.82rem; }
  .counts { flex-wrap: wrap; gap: 2px; justify-content: end; margin-inline-start: 2px; }
  .counts > span { width: calc(1.6rem + var(--third-digit, 0rem)); line-height: 21px; }
  .counts:has(> :nth-child(6)) > span { width: calc(1.3rem + var(--third-digit, 0rem)); font-size: 0.75rem; }
  .three-digits { --third-digit: 0.3rem; }
  .heading .name { display: none; }
}

@media print {
  .branches :global([role="treeitem"]) { background: none; outline: none; break-inside: avoid; }
}

.papers {
  display: grid;
  grid-template-columns: auto minmax(0, 1fr) auto;
  gap: 5px 14px;
  align-items: center;
  print-color-adjust: exact;
}

.row-name { grid-column: 1; color: var(--muted-foreground); font-size: 0.85rem; white-space: nowrap; }
.row-name b { color: var(--foreground); }
.strip { grid-column: 2; display: flex; }

.promise, .run { flex: none; min-width: 0; cursor: pointer; transition: opacity 0.15s, width 0.25s; }

.promise { container-type: inline-size; }
.promise > div { margin-inline: min(2px, 10%); overflow: hidden; white-space: nowrap; }
.promise span { overflow: hidden; text-overflow: ellipsis; display: block; }

.subjects .promise > div { padding-bottom: 4px; border-bottom: 4px solid var(--solid); line-height: 1.25; }
.subjects span { color: var(--ink); font-size: 0.85rem; font-weight: 600; }
.subjects small { display: block; overflow: hidden; color: var(--muted-foreground); text-overflow: ellipsis; }

.topics { margin-bottom: 10px; }
.topics .promise > div { height: 24px; border-radius: 3px; background: var(--wash); }
.topics span { padding-inline: 5px; color: var(--ink); font-size: 0.72rem; line-height: 24px; }
.topics small { display: none; }

@container (width < 46px) {
  .promise span { visibility: hidden; }
}

@container (width < 26px) {
  .promise small { visibility: hidden; }
}

.run { position: relative; display: flex; gap: 1px; height: 30px; }
.run .tile { flex: 1; }
.run .tile:first-child { margin-inline-start: var(--edge, 2px); border-start-start-radius: var(--corner, 5px); border-end-start-radius: var(--corner, 5px); }
.run .tile:last-child { margin-inline-end: var(--edge, 2px); border-start-end-radius: var(--corner, 5px); border-end-end-radius: var(--corner, 5px); }
.dense .run { --edge: 0.5px; --corner: 1px; gap: 0; transition: none; }

.tile.easy { background: var(--easy); }
.tile.medium { background: var(--medium); }
.tile.hard { background: var(--hard); }

.run.rotating::after, .rotation-chip i {
  content: "";
  width: 9px;
  max-width: 60%;
  aspect-ratio: 1;
  border-radius: 50%;
  background: white;
  box-shadow: 0 0 0 1.5px oklch(0.35 0.08 var(--hue));
}

.dense .run.rotating::after { display: none; }
.run.rotating::after { position: absolute; inset: 0; margin: auto; }

.legend, .tally { grid-column: 3; display: grid; grid-template-columns: repeat(3, 2.9rem); text-align: center; }
.legend { align-self: end; color: var(--muted-foreground); font-size: 0.72rem; }
.legend .tile { display: block; width: 16px; height: 12px; margin: 0 auto 2px; border-radius: 3px; }
.tally { font-size: 0.85rem; font-variant-numeric: tabular-nums; }

.rotation { display: flex; flex-wrap: wrap; gap: 6px 8px; align-items: center; margin-top: 16px; font-size: 0.85rem; }

.rotation-chip {
  display: inline-flex;
  gap: 6px;
  align-items: center;
  width: auto;
  padding: 3px 10px;
  border-radius: 99px;
  background: var(--wash);
  color: var(--ink);
}

.rotation-chip small { color: inherit; white-space: nowrap; }

/* What's selected doesn't show on paper. */
@media screen {
  .dimmed { opacity: 0.22; }
  .rotation-chip[aria-pressed="true"] { box-shadow: 0 0 0 2px var(--solid); }
}

@media (width < 720px) {
  .papers { grid-template-columns: auto minmax(0, 1fr); column-gap: 8px; }
  .promised, .tally, .topics { display: none; }
  .legend { grid-column: 2; order: 1; display: flex; gap: 14px; margin-top: 4px; }
  .legend .tile { display: inline-block; margin: 0 5px -2px 0; }
  .run { --edge: 0.5px; --corner: 2px; height: 24px; }
}

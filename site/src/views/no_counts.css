.shortage, .clashes { margin-top: 8px; padding: 26px 16px; border-radius: 8px; background: var(--warning-soft); text-align: center; }
.shortage { display: grid; gap: 8px; justify-items: center; }
.shortage p { margin: 0; }
.clashes { overflow-wrap: anywhere; }

/* It stays in sight while the form under it is scrolled, and a long one leaves room for that. */
.no-counts {
  position: sticky;
  top: 0;
  z-index: 1;
  display: grid;
  gap: 12px;
  max-height: 30dvh;
  padding: 14px 22px;
  overflow: auto;
  scrollbar-width: thin;
  border: 1px solid var(--border);
  border-radius: 12px;
  background: linear-gradient(var(--warning-soft) 0 0), var(--background);
  font-size: 0.86rem;
  line-height: 1.45;
  overflow-wrap: anywhere;
}

.no-counts h2 { font-size: 1.05rem; }
.no-counts :global(ul), .no-counts p { margin: 4px 0 0; }

@media (width < 1060px) {
  .no-counts { max-height: 20dvh; }
}

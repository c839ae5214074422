header { display: flex; flex-wrap: wrap; gap: 8px 16px; align-items: center; justify-content: space-between; margin-bottom: 14px; }
h1 { font-size: 1.6rem; line-height: 1.2; }
hgroup p { margin-top: 2px; color: var(--muted-foreground); }

.tools { --gap: 4px; margin-inline-start: auto; }

@media print {
  header { display: none; }
}

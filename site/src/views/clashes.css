ul { display: grid; gap: 12px; max-width: 46rem; margin: 12px auto 0; padding: 0; list-style: none; }
li, p { margin: 0; }
h3 { font: 650 1rem var(--font-sans); }
h3 .link { font: inherit; text-decoration: underline; white-space: normal; }

.guarantee-preview { width: 34rem; overflow-wrap: anywhere; }

ul, p { margin: 0; font-size: 0.92rem; }
ul { padding-inline-start: 18px; }

.settings { display: flex; flex-wrap: wrap; gap: 12px 20px; align-items: end; }
.settings:not(:only-child) { margin-bottom: 18px; padding-bottom: 18px; border-bottom: 1px solid var(--border); }

.title {
  flex: 1 1 14rem;
  min-width: 0;
  margin-inline-start: -8px;
  padding-inline: 8px;
  border-color: transparent;
  background: none;
  box-shadow: none;
  font: 700 1.45rem var(--font-heading);
  text-overflow: ellipsis;
}

.title:hover { border-color: var(--input); }

label, .mix p { color: var(--muted-foreground); font-size: 0.82rem; font-weight: 400; white-space: nowrap; }
input[type="number"] { width: 6rem; color: var(--foreground); font-weight: 600; }

.mix { flex: 0 1 15rem; display: grid; gap: 4px; }
.mix p { display: flex; justify-content: space-between; }
.switches { display: flex; flex-wrap: wrap; gap: 8px 16px; max-width: 100%; }
@media (width >= 1200px) { .switches { flex-direction: column; } }

@media (width < 720px) {
  .settings { column-gap: 10px; }
  .title, .mix, .switches { flex: 1 0 100%; }
  .settings > label { flex: 1; }
  input[type="number"] { width: 100%; }
}

/* It hangs from the top, so that the checkboxes stay put as it grows. */
.combine { width: 40rem; margin-block: 6dvh auto; }

.choices { display: grid; grid-template-columns: repeat(auto-fill, minmax(15rem, 1fr)); gap: 6px 16px; }
.choices small { display: inline; color: var(--muted-foreground); }

.now, .after { margin-top: 0; padding: 4px 14px; border: 1px solid var(--border); border-radius: 9px; }
.after { border-color: var(--ring); }
.after > p { padding-block: 10px; }

.score { display: flex; flex-wrap: wrap; gap: 4px 12px; align-items: center; padding-block: 8px; }
.score + .score { border-top: 1px solid var(--border); }
.score > div { flex: 1 1 12rem; display: grid; gap: 2px; }
.score b { color: var(--ink); overflow-wrap: anywhere; }
.score small { color: var(--muted-foreground); }

ul { margin: 0; padding: 8px 0 8px 18px; border-top: 1px solid var(--border); font-size: 0.88rem; }

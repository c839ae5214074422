.shortage {
  display: grid;
  gap: 8px;
  justify-items: center;
  margin-top: 8px;
  padding: 26px 16px;
  border-radius: 8px;
  background: var(--warning-soft);
  text-align: center;
}

p { margin: 0; }
.row { justify-content: center; margin-top: 6px; }
.row:not(:has(button)) { display: none; }

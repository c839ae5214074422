.shortage {
  display: grid;
  gap: 8px;
  justify-items: center;
  margin-top: 8px;
  padding: 26px 16px;
  border-radius: 8px;
  background: var(--warning-soft);
  text-align: center;
}

.row { justify-content: center; }

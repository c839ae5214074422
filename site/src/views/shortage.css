.row { justify-content: center; margin-top: 6px; }
.row:not(:has(button)) { display: none; }

.changes { grid-column: 1 / -1 }
[role="alert"] { margin-bottom: 0.75rem }
.actions { display: flex; justify-content: end; gap: 0.25rem }

.changes { grid-column: 1 / -1 }

.closures { grid-column: 1 / -1 }

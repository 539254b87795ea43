.towns { grid-column: 1 / -1 }
.week { display: flex; flex-wrap: wrap; gap: 0.25rem }
.week button { width: 2.7rem; padding-inline: 0; color: var(--muted-foreground) }

.week [aria-pressed="true"] {
  border-color: var(--maize);
  background: var(--maize-mark);
  font-weight: 700;
  color: var(--foreground);
  opacity: 1;
}

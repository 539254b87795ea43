dl {
  display: grid;
  grid-template-columns: auto 1fr;
  gap: 0.4rem 0.8rem;
  margin: 1rem 0.5rem 0;
  font-size: 0.82rem;
}

dt { margin: 0; font-weight: 700; color: var(--foreground) }
dd { margin: 0; color: var(--muted-foreground) }

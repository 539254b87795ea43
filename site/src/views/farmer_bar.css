.farmer {
  display: grid;
  grid-template-columns: 1fr 1fr;
  gap: 0.5rem 0.75rem;
  align-items: end;
}

label { gap: 0.15rem; font-size: 0.8rem; color: var(--muted-foreground) }
label > * { width: 100%; min-width: 0; color: var(--foreground); background-color: var(--card) }
.home { grid-column: 1 / -1 }
select { font-weight: 700 }

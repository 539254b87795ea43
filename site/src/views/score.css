.score { white-space: nowrap; font-variant-numeric: tabular-nums; color: var(--muted-foreground) }
b { margin-right: 0.25rem; font-size: 0.9rem; color: var(--foreground) }

.bar {
  display: inline-flex;
  width: 4rem;
  height: 7px;
  margin-left: 0.5rem;
  overflow: hidden;
  border-radius: 4px;
  background: var(--muted);
}

i { background: currentColor }

@media (max-width: 40rem) {
  .bar { display: none }
}

h2 {
  margin: 0.1rem 0 0.6rem;
  font-size: clamp(1.5rem, 2.6vw, 2.2rem);
  font-weight: 400;
  line-height: 1.15;
}

h2 strong {
  padding: 0 0.15em;
  background: linear-gradient(transparent 58%, var(--maize-mark) 58% 92%, transparent 92%);
}

dl { display: flex; flex-wrap: wrap; gap: 0.4rem 2rem; margin: 0 }
dt { font-size: 0.8rem; color: var(--muted-foreground) }
dd { margin: 0; font-size: 1.2rem; font-weight: 700; font-variant-numeric: tabular-nums }

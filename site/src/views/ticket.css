.ticket {
  display: grid;
  grid-template-columns: minmax(0, 1fr);
  gap: 0.85rem;
  border-top: 4px solid var(--maize);
}

.picker { display: flex; align-items: center; gap: 0.1rem; margin-top: -0.3rem }
.picker select { flex: 1; min-width: 0; margin-right: 0.3rem; font-weight: 700 }
.picker h2 { min-width: 6.2rem; font-size: 1.1rem; text-align: center; white-space: nowrap }

.outcome {
  display: grid;
  padding: 0.6rem 0.8rem;
  border-radius: var(--radius);
  background: var(--muted);
}

.outcome.open { background: var(--maize-wash) }
.outcome b { font-family: var(--font-heading); font-size: 1.15rem }
.outcome span { font-weight: 700 }

.story { margin: 0; padding: 0 0 0 5px; list-style: none; font-size: 0.85rem }
.story li { position: relative; margin: 0; padding: 0 0 0.6rem 0.9rem }
.story li:last-child { padding-bottom: 0 }
.story p { font-size: 0.8rem; color: var(--muted-foreground) }

.story li:not(:last-child)::before {
  content: "";
  position: absolute;
  inset: 0.7em auto -0.7em -1px;
  border-left: 2px solid var(--foreground);
}

.story li::after {
  content: "";
  position: absolute;
  top: 0.35em;
  left: -5px;
  width: 10px;
  height: 10px;
  border: 2px solid var(--foreground);
  border-radius: 50%;
  background: var(--card);
}

.story li:last-child::after { border-radius: 0; background: var(--foreground); rotate: 45deg }

.books { width: 100%; font-size: 0.875rem; font-variant-numeric: tabular-nums }

.books :is(th, td) {
  height: auto;
  padding: 0.2rem 0;
  border: 0;
  text-align: right;
  font-weight: 400;
  color: var(--muted-foreground);
}

.books tr { border: 0 }
.books th:first-child { text-align: left }
.books tbody th { padding-left: 0.75rem; font-size: inherit }

.books :is(.line-proceeds, .line-costs, .line-gain) > * {
  padding: 0.35rem 0;
  border-top: 1px solid var(--border);
  font-weight: 700;
  color: var(--foreground);
}

.books .line-gain > * { border-top: 3px double var(--foreground); font-size: 1rem }
.books .line-gain .gained { color: var(--gained) }
.books .line-gain .lost { color: var(--lost) }

svg { display: block; width: 100%; height: 100%; overflow: visible; clip-path: inset(-6px 0) }

svg :global(path) {
  vector-effect: non-scaling-stroke;
  stroke-linecap: round;
  stroke-linejoin: round;
}

.level {
  position: absolute;
  inset-inline: 0;
  border-top: 1px dotted var(--border);
  pointer-events: none;
}

.level.zero { border-top: 1px solid var(--muted-foreground) }

.level span {
  position: absolute;
  right: calc(100% + 0.4rem);
  translate: 0 -55%;
  font-size: 0.7rem;
  white-space: nowrap;
  color: var(--muted-foreground);
}

.waits { position: relative; display: flex; height: 18.5rem; margin: 1.5rem 0 1.5rem 2.4rem }
span { position: absolute; font-size: 0.72rem; color: var(--muted-foreground) }
.gridline { position: absolute; inset-inline: 0; border-top: 1px solid var(--border) }
.gridline span { right: calc(100% + 0.4rem); translate: 0 -55% }

.wait { position: relative; flex: 1 }
.wait.chosen { background: var(--maize-wash) }
.wait span { top: calc(100% + 0.2rem); left: 50%; translate: -50% }
.still-open { border-radius: 2px 2px 0 0; background: var(--maize) }
.still-gained { border-radius: 50%; background: var(--gained); box-shadow: 0 0 0 1.5px var(--card) }
.wait .still-open { position: absolute; inset: auto 1.5px 0 }
.wait .still-gained { position: absolute; left: 50%; width: 9px; height: 9px; translate: -50% 50% }

label {
  gap: 0;
  margin-left: 2.4rem;
  font-size: 0.8rem;
  font-weight: 400;
  text-align: center;
  color: var(--muted-foreground);
}

input { width: 100% }

.readout {
  display: grid;
  gap: 0.1rem;
  margin-top: 0.9rem;
  padding: 0.6rem 0.8rem;
  border-radius: var(--radius);
  background: var(--muted);
}

.readout i { display: inline-block; width: 9px; height: 9px; margin-right: 0.5rem }

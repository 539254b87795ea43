.ruler { position: relative; height: 1.5rem; background: var(--muted); user-select: none }

.between {
  position: absolute;
  height: 100%;
  container-type: inline-size;
  background: color-mix(in srgb, var(--cursor) 14%, var(--card));
  font-size: 0.75rem;
  line-height: 1.5rem;
  text-align: center;
  color: var(--cursor);
}

@container (max-width: 12rem) {
  .between span { display: none }
}

.grip {
  position: absolute;
  display: grid;
  place-items: center;
  width: 1.15rem;
  height: 100%;
  border-radius: 0 6px 6px 0;
  background: var(--cursor);
  color: var(--card);
  cursor: ew-resize;
  touch-action: none;
}

.grip.first { translate: -100%; border-radius: 6px 0 0 6px }
.grip.off-chart { border: 1px solid; background: var(--card); color: var(--cursor) }

/* This gives a finger more to aim at. */
.grip::after { content: ""; position: absolute; inset: -0.5rem -0.25rem }

.veil {
  position: absolute;
  inset-block: var(--dates-height);
  border: 0 solid var(--cursor);
  background: color-mix(in srgb, var(--card) 60%, transparent);
  pointer-events: none;
}

.veil.before { left: 0; border-right-width: 1px }
.veil.after { right: 0; border-left-width: 1px }
.veil.unseen { border-width: 0 }

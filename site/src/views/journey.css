.departure {
  position: absolute;
  inset-block: 0 var(--dates-height);
  border-left: 1px dashed var(--foreground);
  pointer-events: none;
}

span { position: absolute; font-size: 0.72rem; white-space: nowrap }

.departure span {
  top: 2px;
  padding: 0.05rem 0.4rem;
  border-radius: 4px;
  background: var(--foreground);
  color: var(--card);
}

.track { position: absolute; inset: 0; overflow: hidden; pointer-events: none }
.journey { position: absolute; top: 6px; border-top: 2px solid var(--foreground) }

.journey::after {
  content: "";
  position: absolute;
  top: -5px;
  right: -4px;
  width: 8px;
  height: 8px;
  background: var(--foreground);
  rotate: 45deg;
}

/* The gist stands in for the ticket where that isn't beside the chart. */
.gist {
  padding: 0 0.4rem;
  border-radius: 4px;
  background: var(--foreground);
  line-height: 14px;
  color: var(--card);
}

@media (width > 62rem) {
  .gist { display: none }
}

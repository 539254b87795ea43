.toolbar {
  display: flex;
  flex-wrap: wrap;
  align-items: center;
  gap: 0.25rem 0.4rem;
  margin-bottom: 0.6rem;
}

.frame { --dates-height: 1.4rem; position: relative; margin: 0 0.25rem 0 2.9rem }

.dates { position: relative; height: var(--dates-height); border-top: 1px solid var(--border) }
.dates div { position: absolute; container-type: inline-size; font-size: 0.75rem }

.dates span {
  position: absolute;
  padding: 0.15rem 0 0 0.25rem;
  border-left: 1px solid var(--muted-foreground);
  white-space: nowrap;
}

/* The widest labels are "Wed 28", and "2026" among months and years. */
@container (width < calc(6.5ch + 0.4rem)) {
  .dates:not(.brief) span { display: none }
}

@container (width < calc(4ch + 0.5rem)) {
  .dates.brief span { display: none }
}

.legend {
  display: flex;
  flex-wrap: wrap;
  gap: 0.15rem 1.1rem;
  margin: 0.6rem 0 0;
  padding: 0;
  font-size: 0.78rem;
  color: var(--muted-foreground);
}

.legend li { display: flex; align-items: center; gap: 0.35rem; margin: 0 }
.legend i { width: 1rem; height: 7px }
.legend .round { width: 7px; border-radius: 50% }
.legend .key-gap { height: 1px; background: var(--foreground) }

.legend .key-open {
  height: 0.9rem;
  background: linear-gradient(var(--maize-wash) 50%, var(--maize) 50%);
}

.legend .key-stale { height: 0.9rem; background: var(--stale) }
.legend .key-shut { height: 0.9rem; background: var(--shut); mask: var(--hatching) }

.legend .key-change {
  width: 7px;
  height: 0.9rem;
  background:
    radial-gradient(circle closest-side, var(--change) 90%, transparent) top / 7px 7px no-repeat,
    linear-gradient(var(--change) 0 0) center / 1.5px 100% no-repeat;
}

.key-gained { background: var(--gained) }
.key-lost { background: var(--lost) }
.key-unjudged { background: var(--unjudged) }
.key-quoted { background: currentColor }
.key-missed { border: 1px solid }

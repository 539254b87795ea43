.town-0 { --town: light-dark(#7a5230, #cfa47c) }
.town-1 { --town: light-dark(#2a72c0, #74b2f5) }
.town-2 { --town: light-dark(#8250c4, #bd9af2) }
.town-3 { --town: light-dark(#c23d80, #f28cbf) }
.town-4 { --town: light-dark(#5f7d17, #a9c95a) }
.town-5 { --town: light-dark(#0e7f92, #5fcfe0) }
.town-6 { --town: light-dark(#5b6785, #a7b2d0) }
.town-7 { --town: light-dark(#b05f0c, #f0a458) }
.home { --town: var(--foreground); font-weight: 700 }

header {
  display: flex;
  flex-wrap: wrap;
  align-items: baseline;
  justify-content: space-between;
  column-gap: 1rem;
  padding: 0.1rem 0.4rem 0.2rem;
  font-size: 0.8rem;
  color: var(--muted-foreground);
}

header > * { position: relative; z-index: 2; background: var(--card) }
header b { font-size: 0.9rem; color: var(--foreground) }
header b.name { margin-right: 0.25rem; color: var(--town) }
ul { display: flex; flex-wrap: wrap; column-gap: 0.9rem; margin: 0; padding: 0; list-style: none }
li { margin: 0; color: var(--town) }

li::before {
  content: "";
  display: inline-block;
  width: 0.8em;
  margin-right: 0.3em;
  border-top: 3px solid;
  vertical-align: middle;
}

.plot { position: relative; height: clamp(4.25rem, 8.2vh, 7rem) }
.prices { padding: 0.3rem 0 0.7rem }
.prices .plot { height: clamp(5.5rem, 12vh, 10rem) }
.price-line { fill: none; stroke: var(--town); stroke-width: 1 }
.home .price-line { stroke-width: 2 }
.price-dots { stroke: var(--town); stroke-width: 4.5 }

.stale { fill: var(--stale) }
.change-pins { stroke: var(--change); stroke-width: 1.5 }
.change-heads { stroke: var(--change); stroke-width: 7 }
.stretches { fill: var(--maize-wash) }
.gap-area { fill: var(--maize) }
.gap-line { fill: none; stroke: var(--foreground); stroke-width: 0.9; stroke-opacity: 0.75 }
.stems { stroke: currentColor; stroke-width: 1 }
.results { stroke: currentColor; stroke-width: 6 }

/* The stripes are a mask, since a pattern inside the drawing would be stretched with it. The stroke
   keeps a single shut day in sight among years. */
.hatched { position: absolute; inset: 0; mask: var(--hatching); pointer-events: none }
.shut { fill: var(--shut); stroke: var(--shut); stroke-width: 1.5 }

.ribbon { height: 8px; margin-top: 2px }
.ribbon path { fill: currentColor }
.market-days { position: relative; height: 14px }
.market-days path { stroke: var(--town); stroke-width: 7 }
.market-days .hollow { stroke: var(--card); stroke-width: 4.5 }

/* A header that could wrap would make the lanes jump as the cursors move. */
@media (max-width: 40rem) {
  header { padding-inline: 0; column-gap: 0.25rem }
  .distance { display: none }
}

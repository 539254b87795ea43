@import "stet/look";

@palette { color: #8a5a00; gray: warm; buttons: ink }

:root {
  --font-heading: "Iowan Old Style", "Palatino Linotype", Georgia, "Liberation Serif", serif;
  --radius: 8px;
  --background: var(--card);
  --paper: light-dark(#faf6ec, #17140f);
  --maize: light-dark(#f0b323, #a87812);
  --maize-mark: light-dark(#ffd75e, #7a5a08);
  --maize-wash: light-dark(#fdf0c2, #3f3414);
  --stale: light-dark(#e6e8ec, #30333a);
  --shut: light-dark(#7d4a45, #c99a94);
  --hatching: repeating-linear-gradient(135deg, #000 0 1.5px, #0002 1.5px 5px);
  --change: light-dark(#8a2b9c, #dd9bea);
  --cursor: light-dark(#2b3a67, #a9b9ee);
  --gained: light-dark(#0f7562, #4fcbb0);
  --lost: light-dark(#c23f18, #ff8b66);
  --unjudged: light-dark(#a39d90, #807a6e);
}

/* A field that takes the focus is scrolled clear of the warning at the foot of the window. */
html:has(.unstored) { scroll-padding-bottom: 9rem }

body { background: var(--paper) }
h2 { font-family: var(--font-heading) }
:where(main) :is(h2, p, header) { margin: 0 }

.page { max-width: 92rem; margin: 0 auto; padding: 0 clamp(0.75rem, 2.5vw, 2rem) 3rem }

.masthead {
  display: flex;
  flex-wrap: wrap;
  align-items: center;
  gap: 0.5rem 2rem;
  margin-bottom: 1.1rem;
  padding: 0.7rem 0;
  border-bottom: 2px solid var(--foreground);
}

.masthead h1 { display: flex; align-items: center; gap: 0.5rem; margin: 0; font-size: 1.45rem }
.masthead [role="tablist"] { margin: 0; border: 0; box-shadow: none }
.masthead h1 svg { color: var(--maize) }

.panel {
  padding: 1rem 1.15rem;
  border: 1px solid var(--border);
  border-radius: var(--radius);
  background: var(--card);
}

.panel > header {
  display: flex;
  flex-wrap: wrap;
  align-items: center;
  justify-content: space-between;
  gap: 0.5rem;
  min-height: 2rem;
}

.panel > header select { width: auto; max-width: 100% }
.panel h2 { font-size: 1.25rem }

.eyebrow {
  font-size: 0.75rem;
  font-weight: 700;
  letter-spacing: 0.06em;
  text-transform: uppercase;
  color: var(--primary-text);
}

.note {
  max-width: 75ch;
  margin: 0.2rem 0 0.75rem;
  font-size: 0.85rem;
  color: var(--muted-foreground);
}

.gained { color: var(--gained) }
.lost { color: var(--lost) }
.unjudged { color: var(--unjudged) }

/* A form in a dialog, with its fields two to a row. */
form.paired {
  display: grid;
  grid-template-columns: repeat(2, minmax(0, 1fr));
  align-items: end;
  gap: 0.75rem;
  margin: 0;
}

.paired > :not(label) { grid-column: 1 / -1; margin: 0 }
.paired :is(input, select) { width: 100%; min-width: 0 }

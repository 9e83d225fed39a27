@import "stet/look";

@palette { color: #0b5c63; gray: warm }

:root {
  --font-size: 1.0625rem;
  --radius: 0.6rem;
  --font-heading: Charter, "Bitstream Charter", Georgia, "Liberation Serif", serif;
  /* Each of these draws a zero differently from an O. */
  --font-scan: "Atkinson Hyperlegible Mono", Menlo, Consolas, "DejaVu Sans Mono", monospace;
  --paper: light-dark(#f6f2e9, #171614);
  --sheet: light-dark(#fffefb, #22211e);
  --rule: light-dark(#d9d2c3, #45423b);
  --highlight: light-dark(#ffe08a, #5c4708);
  --highlight-edge: light-dark(#7a5200, #ffd466);
  --good: light-dark(#14622f, #86dba0);
  --bad: light-dark(#a3271a, #ffa396);
}

html, body { background: var(--paper) }

:focus-visible {
  outline: 3px solid var(--primary-text);
  outline-offset: 2px;
}

button { min-height: 2.75rem }

p, h1, h2, h3 {
  margin: 0;
  overflow-wrap: anywhere;
}

.page {
  max-width: 82rem;
  margin-inline: auto;
  padding: 0 clamp(0.75rem, 3vw, 2.5rem) 3rem;
}

.masthead {
  display: flex;
  flex-wrap: wrap;
  align-items: center;
  gap: 0.25rem 1.25rem;
  padding-block: 0.9rem;
  margin-bottom: 1.25rem;
  border-bottom: 1px solid var(--rule);
}

.masthead .name {
  display: flex;
  align-items: center;
  gap: 0.5rem;
  margin-inline-end: auto;
  font: 700 1.25rem var(--font-heading);
}

.masthead .name svg { color: var(--primary-text) }

.panel {
  display: grid;
  grid-template-columns: minmax(0, 1fr);
  gap: 0.9rem;
  max-width: none;
  padding: clamp(1rem, 2.5vw, 1.5rem);
  background: var(--sheet);
  border: 1px solid var(--rule);
  border-radius: 1rem;
}

.panel h2 { font: 700 1.35rem / 1.2 var(--font-heading) }

.review {
  display: grid;
  grid-template-columns: minmax(0, 7fr) minmax(0, 6fr);
  align-items: start;
  gap: 1.25rem;
}

.toolbar {
  display: flex;
  flex-wrap: wrap;
  grid-column: 1 / -1;
  align-items: center;
  margin-block: -0.6rem;
}

.toolbar h1 {
  margin-inline-end: auto;
  font-size: 1.35rem;
}

.column {
  display: grid;
  grid-template-columns: minmax(0, 1fr);
  gap: 1.25rem;
}

@media (max-width: 60rem) {
  .review { grid-template-columns: minmax(0, 1fr) }
}

@media (max-width: 34rem) {
  .masthead { column-gap: 0.5rem }
  .masthead .name, .toolbar h1 { flex-basis: 100% }
}

dialog:not(.confirm) { width: min(38rem, 100% - 1.5rem) }

.kicker {
  color: var(--primary-text);
  font-weight: 700;
}

.problem {
  color: var(--bad);
  font-weight: 600;
}

/* An alert has to stay in the page to be heard, so an empty one only gives up its room. */
.problem:empty { position: absolute }

@import "stet/look";

@palette { color: #1d5c8c; gray: warm }

/* Each of these colors means the same thing in every drawing and table. */
:root {
  --paper: light-dark(#f8f5ee, #171614);
  --own: light-dark(#2f7cb5, #62a8dc);
  --borrowed: light-dark(#d9910d, #edb04a);
  --trouble: light-dark(#c4412f, #f08371);
  --lab: light-dark(#2f9480, #55bfa9);
  --idle: light-dark(#9a948a, #7d776e);
  --font-heading: "Iowan Old Style", "Palatino Linotype", Palatino, Georgia, serif;
  --radius: 10px;
}

html, body { background: var(--paper) }

.page { max-width: 78rem; margin-inline: auto; padding: 0 clamp(0.75rem, 3vw, 2rem) 4rem }
.page > main { display: grid; grid-template-columns: minmax(0, 1fr); gap: 1.25rem }

.masthead { display: flex; align-items: center; gap: 0.25rem; padding-block: 1.1rem }
.masthead p { margin: 0.3rem auto 0 1rem; color: var(--muted-foreground) }
.masthead h1 { margin: 0; font-size: clamp(1.05rem, 3.6vw, 1.6rem) }
.masthead h1 svg { margin-right: 0.4rem; color: var(--own); vertical-align: -0.1em }
.masthead em { font-weight: 400; color: var(--muted-foreground) }

.example-notice {
  display: flex;
  align-items: center;
  justify-content: space-between;
  gap: 1rem;
  padding: 0.4rem 0.4rem 0.4rem 1rem;
  border-radius: var(--radius);
  background: var(--selected);
}

.example-notice p { margin: 0 }
.example-notice button { flex: none }

.stage-head { display: flex; flex-wrap: wrap; align-items: end; gap: 0.6rem }
.stage-head hgroup { flex: 1 1 24rem }
.stage-head h2 { font-family: var(--font-heading); font-size: 1.45rem }
.stage-head select { width: auto }

.stage { display: grid; grid-template-columns: minmax(0, 1fr); gap: 1rem; padding: 0 }
.panel { display: grid; grid-template-columns: minmax(0, 1fr); gap: 0.75rem; padding: 1rem 1.15rem }
.panel > *, .panel h3 { margin: 0 }

.panel > :is(header, footer) {
  display: flex;
  flex-wrap: wrap;
  align-items: center;
  justify-content: space-between;
  gap: 0.5rem 1rem;
}

.panel > header input { width: 11rem }
.all-clear { color: var(--success) }

/* The stages point on to one another, as arrows do. */
.strip {
  display: grid;
  grid-template-columns: repeat(6, 1fr);
  gap: 0;
  border: 0;
  box-shadow: none;
  overflow: visible;
}

.strip [role=tab] {
  --point: 0.9rem;
  display: grid;
  align-content: start;
  justify-content: start;
  justify-items: start;
  gap: 0.05rem;
  height: auto;
  margin: 0 calc(4px - var(--point)) 0 0;
  padding: 0.7rem 1rem 0.7rem 1.9rem;
  border: 0;
  border-radius: 0;
  box-shadow: none;
  background: light-dark(#ebe5d8, #292724);
  color: var(--foreground);
  font-weight: 400;
  clip-path: polygon(0 0, calc(100% - var(--point)) 0, 100% 50%, calc(100% - var(--point)) 100%, 0 100%, var(--notch, var(--point)) 50%);
  transition: background-color 120ms;
}

.strip [role=tab]:first-of-type {
  --notch: 0;
  padding-left: 1.1rem;
  border-radius: var(--radius) 0 0 var(--radius);
}

.strip [role=tab]:last-of-type { margin-right: 0 }
.strip [role=tab]:hover { background: light-dark(#e1d9c8, #35322e) }
.strip [role=tab][aria-selected=true] { color-scheme: dark; background: #174a72; color: white }
.strip [role=tab]::after { content: none }

.strip [role=tab]:focus-visible .strip-title {
  outline: 2px solid;
  outline-offset: 2px;
  border-radius: 2px;
}

.strip-title { font-family: var(--font-heading); font-size: 1.15rem; font-weight: 700 }
.strip-title i { margin-right: 0.4rem; font-weight: 400; opacity: 0.7 }
.strip-note { font-size: 0.85rem; text-align: start; text-wrap: balance; opacity: 0.75 }
.strip-note.trouble { color: var(--destructive); font-weight: 600; opacity: 1 }
.strip [aria-selected=true] .trouble { color: #ffd0c6 }

.scroller { overflow-x: auto }

/* On a phone a row is a card, where a visit's dockets need the whole width. */
.crowded td:has(.visit-dockets) { flex-basis: 100%; order: 1 }

.legend {
  display: flex;
  flex-wrap: wrap;
  gap: 0.3rem 1.1rem;
  margin: 0;
  padding: 0;
  list-style: none;
  font-size: 0.85rem;
  color: var(--muted-foreground);
}

.legend li { display: flex; align-items: center; gap: 0.45rem; margin: 0 }

.rule-bar {
  display: flex;
  flex-wrap: wrap;
  align-items: center;
  gap: 0.75rem 1.75rem;
  padding: 0.8rem 1.15rem;
}

.rule-bar > button { margin-left: auto }

.dial {
  display: grid;
  flex: 1 1 11rem;
  gap: 0.3rem;
  max-width: 19rem;
  margin: 0;
  font-size: 0.9rem;
  font-weight: 400;
}

.dial > span { display: flex; justify-content: space-between; gap: 0.5rem; white-space: nowrap }
.dial strong { color: var(--primary-text); font-variant-numeric: tabular-nums }
.dial.off { opacity: 0.5 }

.balance { display: flex; flex-wrap: wrap; gap: 0.75rem 1.25rem }
.balance > div { position: relative; padding-left: 2rem }
.balance > div:first-child { padding-left: 0 }

.balance > div + div::before {
  content: "−";
  position: absolute;
  bottom: 0;
  left: 0;
  font-size: 1.25rem;
  color: var(--muted-foreground);
}

.balance > div:last-child::before { content: "=" }
.balance dt { font-size: 0.85rem; font-weight: 400; color: var(--muted-foreground) }
.balance dd { margin: 0; font-size: 1.25rem; font-variant-numeric: tabular-nums }
.balance > div:last-child dd { font-weight: 700; border-bottom: 3px double }

@media (max-width: 56rem) {
  .strip { grid-template-columns: repeat(3, minmax(0, 1fr)); gap: 4px }

  .strip [role=tab]:nth-of-type(n) {
    margin: 0;
    padding: 0.5rem 0.6rem;
    border-radius: 8px;
    clip-path: none;
    font-size: 0.85rem;
  }

  .strip-title { font-size: 0.98rem }
  .strip-title i { margin-right: 0.25rem }
  .strip-note { font-size: 0.78rem }
}

@media (max-width: 72rem) {
  .masthead h1 { margin-right: auto }
  .masthead p { display: none }
}

@media (max-width: 40rem) {
  .dial { flex-basis: 100%; max-width: none }
  .example-notice { font-size: 0.85rem }
}

/* Or the page would be printed under the statements, and add blank sheets if it's the longer. */
@media print {
  .page:has(.papers[open]) :is(.masthead, .example-notice, .strip, .stage > :not(.papers)) {
    display: none;
  }
}

@import "stet/look";

@palette { color: #1d5c8c; gray: warm }

/* Each of these colors means the same thing in every drawing and table. */
:root {
  --paper: light-dark(#f8f5ee, #171614);
  --own: light-dark(#2f7cb5, #62a8dc);
  --borrowed: light-dark(#d9910d, #edb04a);
  --trouble: light-dark(#c4412f, #f08371);
  --lab: light-dark(#2f9480, #55bfa9);
  --idle: light-dark(#9a948a, #7d776e);
  --font-heading: "Iowan Old Style", "Palatino Linotype", Palatino, Georgia, serif;
  --radius: 10px;
}

html, body { background: var(--paper) }

.page { max-width: 78rem; margin-inline: auto; padding: 0 clamp(0.75rem, 3vw, 2rem) 4rem }
.page > main { display: grid; grid-template-columns: minmax(0, 1fr); gap: 1.25rem }

.masthead { display: flex; align-items: center; gap: 0.25rem; padding-block: 1.1rem }
.masthead h1 { margin: 0 auto 0 0; font-size: clamp(1.05rem, 3.6vw, 1.6rem) }
.masthead h1 svg { margin-right: 0.4rem; color: var(--own); vertical-align: -0.1em }
.masthead em { font-weight: 400; color: var(--muted-foreground) }

.example-notice {
  display: flex;
  align-items: center;
  justify-content: space-between;
  gap: 1rem;
  padding: 0.4rem 0.4rem 0.4rem 1rem;
  border-radius: var(--radius);
  background: var(--selected);
}

.example-notice p { margin: 0 }
.example-notice button { flex: none }

.stage-head { display: flex; flex-wrap: wrap; align-items: end; gap: 0.6rem }
.stage-head hgroup { flex: 1 1 24rem }
.stage-head h2 { font-family: var(--font-heading); font-size: 1.45rem }
.stage-head select { width: auto }

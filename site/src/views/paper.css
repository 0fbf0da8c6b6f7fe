.papers { width: min(54rem, 100vw - 1rem); max-width: none }

.paper-tools {
  position: sticky;
  top: 0;
  z-index: 1;
  display: flex;
  justify-content: end;
  gap: 0.5rem;
  height: 0;
  margin: 0;
}

.paper { display: grid; grid-template-columns: minmax(0, 1fr); gap: 0.9rem; margin: 0 }
.paper > * { margin: 0 }

.paper + .paper {
  margin-top: 2.5rem;
  padding-top: 2rem;
  border-top: 3px double var(--border);
  break-before: page;
}

.paper h2 { font-family: var(--font-heading); font-size: 1.7rem }
.trends { display: flex; flex-wrap: wrap; gap: 0.5rem 1.5rem }

table { width: 100%; font-size: 0.88rem }
th, td { height: auto; padding: 0.2rem 0.5rem }
td:not(:last-child) { white-space: nowrap }
th:last-child, td:last-child { padding-left: 1.5rem }
.borrowed { background: var(--warning-soft); font-style: italic }
.untested { background: var(--destructive-soft) }
.small-print { font-size: 0.82rem; color: var(--muted-foreground) }

@media screen and (max-width: 40rem) {
  .paper-tools { height: auto; margin-bottom: 0.5rem }
  .stats { grid-template-columns: 1.3fr 1fr 1fr }

  /* Where a result came from goes under its figures, and is only said if it wasn't tested. */
  tr {
    display: grid;
    grid-template-columns: 1.9fr 1fr 1fr 1fr 1.1fr;
    border-bottom: 1px solid var(--border);
    font-size: 0.8rem;
  }

  th, td { padding-inline: 0.2rem; border: 0 }
  th:last-child, td:last-child { display: none }

  :is(.borrowed, .untested) td:last-child {
    display: block;
    grid-column: 1 / -1;
    padding-left: 0.2rem;
  }
}

@media print {
  .paper-tools { display: none }
  .paper + .paper { margin: 0; padding: 0; border: 0 }

  /* A table's header is repeated on each sheet, so every sheet names its farm and month. */
  .paper { display: table; table-layout: fixed; width: 100% }
  .paper > hgroup { display: table-header-group; break-inside: avoid }
  .paper > :not(hgroup) { margin-top: 0.5rem }
  .paper > hgroup p { padding-bottom: 0.25rem }

  table, small, .small-print { font-size: 8.5pt; line-height: 1.25 }
  th, td { padding-block: 1pt }
}

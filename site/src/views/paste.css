.sheets { display: grid; grid-template-columns: 1.2fr 1.05fr 0.9fr; gap: 1rem; align-items: start }

.sheet {
  --code-min-height: 19rem;
  --code-max-height: 19rem;
  display: grid;
  grid-template-columns: minmax(0, 1fr);
  gap: 0.7rem;
  min-width: 0;
  padding: 0.9rem;
  border-top: 3px solid var(--idle);
}

.sheet-dockets { border-top-color: var(--own) }
.sheet-samples { border-top-color: var(--lab) }
.sheet header { display: flex; align-items: center; gap: 0.2rem }
.sheet hgroup { flex: 1 1 0 }
.sheet hgroup p { font-size: 0.82rem }

.ignored {
  margin: 0;
  padding: 0.35rem 0.6rem;
  border-radius: 6px;
  background: var(--warning-soft);
  font-size: 0.88rem;
  overflow-wrap: anywhere;
}

.problems { display: grid; gap: 0.3rem; margin: 0; padding: 0; list-style: none }

.problems li {
  display: flex;
  align-items: center;
  justify-content: space-between;
  gap: 0.5rem;
  margin: 0;
  padding: 0.35rem 0.6rem;
  border-radius: 6px;
  background: var(--destructive-soft);
  font-size: 0.88rem;
  overflow-wrap: anywhere;
}

@media (max-width: 62rem) {
  .sheets { grid-template-columns: minmax(0, 1fr) }
}

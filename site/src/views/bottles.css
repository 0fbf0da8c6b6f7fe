.lanes { min-width: 52rem }
.lane { display: grid; grid-template-columns: 3.2rem 1fr; align-items: center }

.lane b {
  position: sticky;
  left: 0;
  z-index: 3;
  align-self: stretch;
  align-content: center;
  background: var(--card);
  overflow: hidden;
  font-size: 0.85rem;
  font-variant-numeric: tabular-nums;
  text-overflow: ellipsis;
}

.track {
  position: relative;
  height: 1.7rem;
  overflow: hidden;
  background: linear-gradient(to right, var(--border) 1px, transparent 1px) 0 0 / calc(100% / var(--days)) 100%;
}

.track > * { position: absolute; top: 50%; translate: 0 -50% }

.dates .track {
  background: none;
  font-size: 0.78rem;
  color: var(--muted-foreground);
  white-space: nowrap;
}

.window {
  height: 0.85rem;
  border-radius: 3px;
  background: color-mix(in srgb, var(--own) 16%, transparent);
}

.legend .window { width: 1.4rem }
.thread { height: 2px; background: var(--own) }

.mark {
  width: 9px;
  min-width: 0;
  height: 9px;
  min-height: 0;
  padding: 0;
  border: 2px solid var(--color);
  border-radius: 0;
  background: var(--color);
}

.track .mark { z-index: 1; translate: -50% -50%; cursor: pointer }
.track .mark::after { content: ""; position: absolute; inset: -4px }
.track .mark:hover { z-index: 2; scale: 1.5 }
.filled, .never_tested { --color: var(--own); width: 10px; height: 10px; border-radius: 50% }
.tested, .spoiled { --color: var(--lab); rotate: 45deg }
.unmatched { --color: var(--trouble); width: 12px; height: 12px; rotate: 45deg }
.never_tested, .spoiled { background: var(--card) }

/* A test with no time spans its day, and lies under that day's other marks. */
.mark.all-day { width: 1.4rem; height: 7px; rotate: none }
.track .mark.all-day, .track .mark.all-day:hover { z-index: 0; width: calc(100% / var(--days) - 2px) }
.track .mark.all-day:hover { scale: 1 1.5 }

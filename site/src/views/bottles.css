.lanes { min-width: 52rem }
.lane { display: grid; grid-template-columns: 3.2rem 1fr; align-items: center }

.lane b {
  position: sticky;
  left: 0;
  z-index: 2;
  align-self: stretch;
  align-content: center;
  background: var(--card);
  overflow: hidden;
  font-size: 0.85rem;
  font-variant-numeric: tabular-nums;
  text-overflow: ellipsis;
}

.track {
  position: relative;
  height: 1.7rem;
  overflow: hidden;
  background: linear-gradient(to right, var(--border) 1px, transparent 1px) 0 0 / calc(100% / var(--days)) 100%;
}

.track > * { position: absolute; top: 50%; translate: 0 -50% }

.dates .track {
  background: none;
  font-size: 0.78rem;
  color: var(--muted-foreground);
  white-space: nowrap;
}

.window {
  height: 0.85rem;
  border-radius: 3px;
  background: color-mix(in srgb, var(--own) 16%, transparent);
}

.legend .window { width: 1.4rem }
.thread { height: 2px; background: var(--own) }

.mark {
  width: 9px;
  min-width: 0;
  height: 9px;
  min-height: 0;
  padding: 0;
  border: 2px solid var(--color);
  border-radius: 0;
  background: var(--color);
}

.track .mark { translate: -50% -50%; cursor: pointer }
.track .mark::after { content: ""; position: absolute; inset: -4px }
.track .mark:hover { z-index: 1; scale: 1.5 }
.filled, .never_tested { --color: var(--own); width: 10px; height: 10px; border-radius: 50% }
.tested, .spoiled { --color: var(--lab); rotate: 45deg }
.unmatched { --color: var(--trouble); width: 12px; height: 12px; rotate: 45deg }
.never_tested, .spoiled { background: var(--card) }

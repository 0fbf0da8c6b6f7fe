.calendar { display: grid; gap: 2px; min-width: 66rem; padding: 2px }

.farm {
  display: grid;
  grid-template-columns: 6.5rem repeat(var(--days), minmax(0, 1fr));
  gap: 2px;
  align-items: center;
}

.farm b {
  position: sticky;
  left: 0;
  align-self: stretch;
  align-content: center;
  background: var(--card);
  overflow: hidden;
  font-size: 0.85rem;
  font-weight: 600;
  text-overflow: ellipsis;
  white-space: nowrap;
}

.dates { font-size: 0.75rem; text-align: center; color: var(--muted-foreground) }
.day { display: grid; gap: 1px }

.test {
  border-radius: 4px;
  font-size: 0.7rem;
  line-height: 1.55rem;
  text-align: center;
  cursor: default;
}

.legend .test { width: 1.1rem; height: 0.9rem }
.own { background: color-mix(in srgb, var(--own) 20%, transparent) }

.borrowed {
  background: light-dark(#f6c563, #edb04a);
  color: #3a2600;
  font-style: italic;
  font-weight: 700;
}

.untested { background: var(--trouble); color: var(--card); font-weight: 700 }
.lender { outline: 2px solid var(--borrowed); background: var(--own); color: var(--card) }

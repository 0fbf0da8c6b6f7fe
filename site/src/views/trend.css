figure { flex: 1 1 16rem; margin: 0 }
figcaption { font-size: 0.85rem; color: var(--muted-foreground) }
svg { display: block; width: 100% }
text { font-size: 9px; fill: var(--muted-foreground) }
.level { text-anchor: end }
.day { text-anchor: middle }
.grid { stroke: var(--border) }
.average { stroke: var(--own); stroke-dasharray: 4 3; opacity: 0.6 }
circle { fill: var(--own) }
circle.borrowed { fill: var(--popover); stroke: var(--borrowed); stroke-width: 1.8 }

svg { display: block; width: 100% }
line { stroke: var(--idle); stroke-width: 0.6 }
text { font-size: 9px; text-anchor: middle; fill: var(--muted-foreground) }
.level { text-anchor: end }
.band { fill: var(--lab); opacity: 0.16 }
.bar { fill: var(--own) }
.bar.off { fill: var(--trouble) }
.gap { font-size: 14px; font-weight: 700; fill: var(--trouble); cursor: default }
.cut { text-anchor: end; fill: var(--trouble) }
.net { display: block }

.overview { display: grid; place-items: center; height: 12.5rem; padding: 0 1.15rem }

p {
  max-width: 26rem;
  font-family: var(--font-heading);
  font-size: 1.2rem;
  text-align: center;
  color: var(--muted-foreground);
}

svg { width: 100%; min-width: 56rem; height: 10.8rem; overflow: visible }
path { opacity: 0.3 }
text { font-size: 13px; fill: var(--foreground) }
tspan { font-weight: 700 }
.source { text-anchor: end }

.on-thin-band {
  paint-order: stroke;
  stroke: var(--card);
  stroke-width: 9px;
  stroke-linejoin: round;
}

/* A phone would show only a corner of the drawing, and the strip above it has the same counts. */
@media (max-width: 40rem) {
  .overview { display: none }
}

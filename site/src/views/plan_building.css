.footprint { --ink: var(--muted-foreground) }
.is-clear { --ink: var(--success) }
.is-too_close { --ink: var(--destructive) }
.is-needs_surveyor { --ink: var(--foreground) }

polygon {
  fill: color-mix(in oklab, var(--ink) 16%, transparent);
  stroke: var(--ink);
  stroke-width: calc(2px * var(--nib));
  stroke-linejoin: round;
}

circle { fill: var(--ink) }

.dimension { pointer-events: none }
.dimension.short { --ink: var(--destructive) }
polyline { stroke: var(--ink); stroke-width: calc(1.5px * var(--nib)) }

text {
  fill: var(--ink);
  font-size: 13px;
  font-weight: bold;
  text-anchor: middle;
  dominant-baseline: central;
  paint-order: stroke;
  stroke: var(--paper);
  stroke-width: 4px;
  stroke-linejoin: round;
}

/* The plan sets --nib, which is how large a pen and its lettering are at the present zoom. */
.anchored { transform: scale(var(--nib)) }

polyline, path { fill: none; stroke: var(--ink); stroke-linejoin: round; stroke-linecap: round }

text {
  fill: var(--ink);
  font-size: 13px;
  text-anchor: middle;
  dominant-baseline: central;
  paint-order: stroke;
  stroke: var(--paper);
  stroke-width: 4px;
  stroke-linejoin: round;
}

.outline polyline { stroke-width: calc(2.2px * var(--nib)) }
.outline.deed polyline { stroke-dasharray: calc(9px * var(--nib)) calc(7px * var(--nib)) }
.corner { fill: var(--paper); stroke: var(--ink); stroke-width: 2px }
.corner-name { font: bold 17px var(--font-heading) }
.line-label text { font: italic 14px var(--font-heading) }
.kind-label text { font-size: 12px; font-weight: bold; letter-spacing: 0.08em; text-transform: uppercase }

.held-corner { --ink: var(--foreground) }
.held-corner path { stroke-width: 2px }

.gap { --ink: var(--destructive); pointer-events: none }
.gap polyline { stroke-width: calc(3px * var(--nib)); stroke-dasharray: 0 calc(6px * var(--nib)) }
.gap circle { fill: none; stroke: var(--ink); stroke-width: 1.5px }
.gap.failing circle { stroke-width: 3px }
.gap.failing text { font-size: 16px; font-weight: bold }

.scale-bar { --ink: var(--muted-foreground) }
.scale-bar text { text-anchor: start }
.scale-bar path, .north path { stroke-width: 1.5px }
.north text { font: bold 16px var(--font-heading) }

@media screen and (max-width: 40rem) {
  .line-label { display: none }
  .scale-bar text, .north text { font-size: 24px }
}

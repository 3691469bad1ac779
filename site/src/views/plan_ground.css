.ground { pointer-events: none }

/* It's hatched, where a strip is solid, so that the two differ without color too. */
polygon { fill: var(--ground); fill-opacity: 0.1 }
.hatching { stroke: var(--ground); stroke-opacity: 0.55; stroke-width: calc(1px * var(--nib)) }

.edge, .margins { fill: none }
.edge { stroke: var(--ground); stroke-width: calc(var(--width) + 2px * var(--nib)) }
.margins { stroke: var(--paper) }
.beyond { fill: var(--paper) }

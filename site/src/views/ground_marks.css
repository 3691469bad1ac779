.ground { pointer-events: none }

/* It's hatched, where a strip is solid, so that the two differ without color too. */
pattern rect { fill: var(--ground); fill-opacity: 0.1 }
pattern path { stroke: var(--ground); stroke-opacity: 0.5; stroke-width: 1px }

.edge, .margins { fill: none }
.edge { stroke: var(--ground); stroke-width: calc(var(--width) + 2px * var(--mark)) }
.margins { stroke: var(--paper) }
.beyond { fill: var(--paper) }

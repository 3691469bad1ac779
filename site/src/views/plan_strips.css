.strip { fill: var(--ink); fill-opacity: 0.34 }

.tag { pointer-events: none }
.tag line { stroke: var(--ink) }
.tag circle { fill: var(--ink) }
.tag text { fill: var(--paper); font-size: 12px; font-weight: bold; text-anchor: middle; dominant-baseline: central }

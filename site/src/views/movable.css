.movable { cursor: move; touch-action: none; outline: none }
.movable:hover :global(polygon) { fill: color-mix(in oklab, var(--ink) 26%, transparent) }
.movable:focus-visible :global(polygon) { stroke: var(--primary); stroke-width: calc(4px * var(--nib)) }

.explanation {
  display: grid;
  grid-template-columns: auto minmax(0, 1fr) auto;
  align-items: center;
  gap: 0.5rem 0.9rem;
  padding: 0.7rem 0.9rem;
  border: 1px solid var(--border);
  border-left: 3px solid var(--ink);
  border-radius: var(--radius);
  background: var(--card);
  break-inside: avoid;
}

.slip { font-weight: 600 }
.change, .evidence { font-size: 0.9rem }
del, ins { white-space: nowrap }
del { color: var(--muted-foreground) }
ins { font-weight: 600; text-decoration: none; color: var(--ink) }

svg { width: 3.75rem }
polyline { fill: none; stroke: var(--input); stroke-width: 16; stroke-linejoin: round; stroke-linecap: round }
.corrected { stroke: var(--ink); stroke-width: 56 }

@media screen and (max-width: 40rem) {
  .explanation { grid-template-columns: minmax(0, 1fr); justify-items: start }
  svg { display: none }
}

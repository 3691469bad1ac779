/* No figure may be cut short or scrolled out of sight, so each column takes the room it needs. */
.figures :global(.data-table table) { min-width: 0; table-layout: auto; font-size: 0.9rem; font-variant-numeric: tabular-nums }
.figures :global(.data-table :is(th, td)) { white-space: pre-line }
.figures :global(.data-table :is(td.numeric, .lines td)) { white-space: pre }

@media screen and (max-width: 40rem) {
  .figures :global(.data-table table) { font-size: 0.8rem }
  .figures :global(.data-table :is(th, td):not(:first-child)) { padding-left: 0.3rem }
  .figures :global(.data-table :is(th, td):not(:last-child)) { padding-right: 0.3rem }
}

@media print {
  .figures :global(.data-table :is(th, td)) { height: auto; padding-block: 0.15rem }
}

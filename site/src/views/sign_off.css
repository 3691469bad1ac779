.sign-off { break-inside: avoid; padding-bottom: 0.75rem; font-size: 0.85rem }
.caveat { font-weight: 600 }
.blanks { display: grid; grid-template-columns: 1fr 1fr; gap: 2rem; margin: 2.25rem 0 0.5rem }
.blanks p { border-top: 1px solid var(--foreground) }

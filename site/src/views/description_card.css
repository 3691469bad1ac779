.standard { display: flex; align-items: center; gap: 0.5rem; font-weight: normal; white-space: nowrap; color: var(--muted-foreground) }
.standard select { width: auto }

textarea { min-height: 5.5rem; max-height: 24rem; font: 0.9rem/1.55 var(--font-figures); background: var(--paper) }
.as-entered { font: 0.85rem/1.4 var(--font-figures); white-space: pre-wrap; overflow-wrap: anywhere }

.closure { overflow-wrap: anywhere; font-weight: 500; color: var(--destructive) }
.closure.is-closed { color: var(--success) }
.closure.is-empty { font-weight: normal; color: var(--muted-foreground) }

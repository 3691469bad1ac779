.verdict {
  --tone: var(--muted-foreground);
  display: flex;
  align-items: center;
  gap: 0.9rem;
  min-height: 5.6rem;
  padding: 0.6rem 1.1rem;
  border: 1px solid color-mix(in oklab, var(--tone) 40%, transparent);
  border-radius: var(--radius);
  background: var(--muted);
}

@media print {
  .verdict { min-height: 0 }
}

.verdict > :global(svg) { flex: none; width: 1.75rem; height: 1.75rem; color: var(--tone) }
h2 { color: var(--tone) }

.is-clear { --tone: var(--success); background: var(--success-soft) }
.is-too_close { --tone: var(--destructive); background: var(--destructive-soft) }
.is-needs_surveyor { --tone: var(--warning); background: var(--warning-soft) }

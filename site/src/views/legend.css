.legend {
  display: flex;
  flex: 1 1 16rem;
  flex-wrap: wrap;
  gap: 0.1rem 1rem;
  font-size: 0.85rem;
  color: var(--muted-foreground);
}

.patch {
  display: inline-block;
  width: 1rem;
  height: 0.75rem;
  margin-right: 0.5rem;
  background: color-mix(in oklab, var(--ink) 34%, transparent);
  vertical-align: middle;
}

.diamond {
  display: inline-block;
  width: 0.6rem;
  height: 0.6rem;
  margin: 0 0.6rem 0 0.15rem;
  border: 1.5px solid var(--foreground);
  rotate: 45deg;
}

.walls { border: 1.5px solid currentColor; background: color-mix(in oklab, currentColor 16%, transparent) }

.hatched {
  border: 1px solid var(--ground);
  background: repeating-linear-gradient(135deg, var(--ground) 0 1px, color-mix(in oklab, var(--ground) 10%, var(--paper)) 1px 4px);
}

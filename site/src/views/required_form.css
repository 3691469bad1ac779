.kinds { margin: 0; padding: 0; list-style: none }
.kinds li { margin: 0 }

.line-kinds {
  display: grid;
  grid-template-columns: repeat(auto-fill, minmax(14rem, 1fr));
  gap: 0.4rem 1.25rem;
  margin: 0;
  padding: 0;
  list-style: none;
}

.line-kinds li { display: grid; grid-template-columns: minmax(2.25rem, auto) 1fr; justify-items: start; align-items: center; gap: 0.4rem; margin: 0 }
.line-kinds b { color: var(--survey) }
.line-kinds button[aria-pressed="true"] { background: var(--primary); color: var(--primary-foreground) }
.rest { justify-self: start }

.corners {
  display: grid;
  grid-template-columns: repeat(auto-fill, minmax(9.75rem, 1fr));
  gap: 0.4rem;
  margin: 0;
  padding: 0;
  list-style: none;
}

.corners li {
  display: grid;
  grid-template: "pair hold" "apart hold" / 1fr auto;
  align-items: center;
  margin: 0;
  padding: 0.3rem 0.5rem 0.3rem 0.7rem;
  border-radius: var(--radius);
  background: var(--secondary);
}

.corners small { grid-area: apart; white-space: nowrap; color: var(--muted-foreground) }
.corners button { grid-area: hold }
.corners button[aria-pressed="true"] { background: var(--primary); color: var(--primary-foreground) }
b { color: var(--ink) }

@media print {
  .corners button[aria-pressed="false"] { display: none }
  .corners button[aria-pressed="true"] { background: none; color: inherit }
}

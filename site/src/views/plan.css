.plan {
  --pen: 1;
  position: relative;
  display: grid;
  grid-template: minmax(0, 1fr) auto / minmax(0, 1fr);
  margin: 0;
  min-height: 0;
  overflow: hidden;
  border: 1px solid var(--border);
  border-radius: var(--radius);
  background: var(--paper);
}

.plan svg[role="group"] { --mark: calc(var(--pen) / var(--zoom)); display: block; margin-inline: auto; user-select: none }

@media screen and (max-width: 40rem) {
  .plan { --pen: 1.7 }
}

.north-switch { position: absolute; top: 0.6rem; left: 0.6rem }

@media print {
  .plan { --pen: 1.2; height: 13.5cm; break-inside: avoid }
  .plan :global(button) { display: none }
}

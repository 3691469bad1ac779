.plan {
  --pen: 1;
  position: relative;
  display: grid;
  grid-template: minmax(0, 1fr) auto / minmax(0, 1fr);
  margin: 0;
  min-height: 0;
  overflow: hidden;
  border: 1px solid var(--border);
  border-radius: var(--radius);
  background: var(--paper);
}

.plan svg[role="group"] { --nib: calc(var(--pen) / var(--zoom)); display: block; margin-inline: auto; user-select: none }

/* A wide screen gives the plan the height of the window, and a narrower one has to be told. */
@media screen and (width < 64rem) {
  .plan { height: min(90vw + 8rem, 44rem) }
}

@media screen and (width < 85rem), screen and (height < 50rem) {
  .plan { --pen: 1.2 }
}

@media screen and (max-width: 40rem) {
  .plan { --pen: 1.7 }
}

.waiting { position: absolute; inset: 45% 1rem auto; text-align: center; pointer-events: none }

.foot { position: relative; display: flex; flex-wrap: wrap; align-items: center; gap: 0.5rem; padding: 0.4rem 0.9rem; border-top: 1px solid var(--border) }

@media print {
  .plan { --pen: 1.2; height: 12.5cm; break-inside: avoid }
  .plan :global(button) { display: none }
}

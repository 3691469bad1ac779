.masthead {
  display: flex;
  flex-wrap: wrap;
  align-items: center;
  gap: 0.5rem 1.25rem;
  min-height: var(--masthead);
  padding: 0.5rem var(--gutter);
  border-bottom: 1px solid var(--border);
  background: var(--background);
}

h1 { display: flex; align-items: center; gap: 0.5rem; font-size: 1.35rem }
h1 :global(svg) { color: var(--deed) }
#lot-name { flex: 0 1 18rem; min-width: 8rem; width: auto }
.printed-name { font: bold 1.2rem var(--font-heading) }
.tools { display: flex; gap: 0.5rem; margin-left: auto }
.example { display: grid; padding-block: 0.2rem; text-align: start }

@media screen and (max-width: 40rem) {
  #lot-name, .tools { flex: 1 1 100% }
  .tools { justify-content: space-between }
}

@media screen and (min-width: 64rem) {
  .masthead { position: sticky; top: 0; z-index: 5 }
}

@media print {
  .masthead { justify-content: space-between; min-height: 0; padding: 0 0 0.5rem }
}

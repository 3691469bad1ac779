@import "stet/look";

@palette { color: #1f5f8b; gray: warm }

/* The deed is in brown ink and the survey in blue, everywhere on the page. Red is kept for gaps
   and for distances that fall short. */
:root {
  --deed: light-dark(#a35a0c, #f0b062);
  --survey: light-dark(#17609a, #7cbdf2);
  --ground: light-dark(#2f7d4a, #74c993);
  --paper: light-dark(#fbf7ec, #1d1c19);
  --font-heading: "Iowan Old Style", "Palatino Linotype", Palatino, Georgia, "Liberation Serif", serif;
  --font-figures: ui-monospace, "SF Mono", Menlo, Consolas, "Liberation Mono", monospace;
  --font-size: 15px;
  --radius: 6px;
  --masthead: 3.5rem;
  --gutter: clamp(0.75rem, 3vw, 1.5rem);
}

.deed { --ink: var(--deed) }
.survey { --ink: var(--survey) }

h1, h2 { margin: 0; font-family: var(--font-heading); letter-spacing: 0 }
h2 { font-size: 1.3rem }
p { margin: 0 }

.worksheet { display: grid; grid-template-columns: minmax(0, 1fr); align-content: start; padding: 0 var(--gutter) 2rem }
.introduction { padding-top: 1rem }
.worksheet > section { display: grid; grid-template-columns: minmax(0, 1fr); gap: 0.7rem; padding: 1.1rem 0 1.4rem }
.worksheet > section + section { border-top: 1px solid var(--border) }
.worksheet header { display: flex; align-items: center; justify-content: space-between; gap: 1rem }

.worksheet .fields { display: grid; grid-template-columns: repeat(3, minmax(0, 1fr)); align-items: end; gap: 0.6rem 0.75rem }

/* A short stroke of a description's own line. */
.swatch { display: inline-block; width: 1.5rem; margin-right: 0.5rem; border-top: 3px solid var(--ink); vertical-align: middle }
.deed .swatch, .swatch.deed { border-top-style: dashed }

.worksheet td .danger { font-weight: 600 }

.board { display: grid; grid-template-columns: minmax(0, 1fr); gap: 0.75rem; padding: 1rem var(--gutter) }

/* On a wide screen, the plan stays in view while the worksheet scrolls. */
@media screen and (min-width: 64rem) {
  main { display: grid; grid-template: "worksheet board" / minmax(31rem, 5fr) minmax(0, 7fr); align-items: start }
  .worksheet { grid-area: worksheet }

  .board {
    grid-area: board;
    position: sticky;
    top: var(--masthead);
    height: calc(100dvh - var(--masthead));
    grid-template-rows: auto minmax(0, 1fr);
    padding-left: 0;
  }
}

@media screen {
  .print-only { display: none !important }
}

/* On paper, the findings come first, and the descriptions that they rest on follow. */
@media print {
  :root { --font-size: 12px; --paper: white; --background: white; font-size: 13px; print-color-adjust: exact }
  .screen-only { display: none !important }

  .board { padding: 0.75rem 0 0 }

  .worksheet { grid-template: auto 1fr / repeat(2, minmax(0, 1fr)); column-gap: 2rem; padding: 0 }
  .worksheet > section { align-content: start; gap: 0.4rem; padding: 0.75rem 0; break-inside: avoid }
  .worksheet > section + section { border-top: none }
  .worksheet :is(.strip-list, .required, .building, .sign-off) { order: -1 }
  .worksheet > .building { grid-area: 1 / 2 / 3 }
  .worksheet :is(.alignment, .sign-off) { grid-column: 1 / -1 }
  .worksheet > .alignment { break-inside: auto }
}

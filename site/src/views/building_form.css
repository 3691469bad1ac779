.fields { display: grid; grid-template-columns: repeat(3, minmax(0, 1fr)); align-items: end; gap: 0.6rem 0.75rem }
.required { grid-column: 1 / -1; display: grid; grid-template-columns: subgrid; align-items: center }
.required span { grid-column: span 2 }
.add { justify-self: start }
section:focus { outline: none }

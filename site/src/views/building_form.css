.fields { display: grid; grid-template-columns: repeat(3, minmax(0, 1fr)); align-items: end; gap: 0.6rem 0.75rem }
.required { grid-column: 1 / -1; display: flex; align-items: center; justify-content: space-between; gap: 0.75rem }
.required input { flex: none; width: calc((100% - 1.5rem) / 3) }
.add, .confirm { justify-self: start }

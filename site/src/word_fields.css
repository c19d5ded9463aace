.words { display: grid; grid-template-columns: auto minmax(0, 1fr); gap: 0.3rem 0.6rem }
label { display: grid; grid-column: 1 / -1; grid-template-columns: subgrid; align-items: center; gap: 0.6rem }
span { grid-column: 1; color: var(--tone, var(--pencil)); font-size: 0.85rem }
input { grid-column: 2; width: 100%; min-width: 0 }

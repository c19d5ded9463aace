.own-links { display: grid; align-content: start; gap: 0.5rem; padding: 0.8rem 1rem; border: 1px solid var(--rule); border-top: 3px solid var(--tone); background: var(--sheet) }
b { color: var(--tone); overflow-wrap: anywhere }
.near { display: flex; flex-wrap: wrap; align-items: center; gap: 0.4rem; color: var(--pencil) }

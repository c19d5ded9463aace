.notebook { display: grid; grid-template-columns: repeat(auto-fit, minmax(min(100%, 18rem), 1fr)); align-items: start; gap: 1.4rem }

section { padding: 1.1rem 1.2rem; border: 1px solid var(--rule); border-radius: 3px; background: var(--sheet) }
h2 { font-size: 1.35rem }
p { margin-top: 0.2rem; color: var(--pencil) }
.blank { padding-block: 1.2rem; border-block: 1px solid var(--rule); font: italic 1rem var(--font-heading) }

ul { margin: 0.8rem 0 0; padding: 0; list-style: none }
li { display: flex; align-items: center; justify-content: space-between; gap: 0.8rem; margin: 0; padding-block: 0.5rem; border-top: 1px solid var(--rule) }
li div { display: grid; overflow-wrap: anywhere }
li :global(button) { flex: none }
small { color: var(--pencil) }
del { color: inherit; background: none; text-decoration: line-through 1px var(--primary-text) }

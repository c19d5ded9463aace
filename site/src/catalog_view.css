.browse { display: flex; flex-wrap: wrap; align-items: center; gap: 0.5rem 1rem; color: var(--pencil) }
.browse input { width: min(100%, 18rem) }

.shelf h2 { margin-block: 1.4rem 0.7rem; font-size: 1.6rem }
.entries { display: grid; grid-template-columns: repeat(auto-fill, minmax(min(100%, 16rem), 1fr)); gap: 1.1rem }

.entry h3 { font-size: 1.1rem }
.entry footer { align-items: center; justify-content: space-between }
.resting :global(.sketch) { opacity: 0.35 }

ul { display: grid; gap: 0.25rem; margin: 0; padding: 0; list-style: none; color: var(--pencil); font-size: 0.85rem; line-height: 1.3 }
li { margin: 0 }
b { color: var(--ink) }
del { color: inherit; background: none; text-decoration: line-through 1px var(--primary-text) }

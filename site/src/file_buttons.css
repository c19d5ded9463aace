.files { display: flex; flex-wrap: wrap; align-items: center; gap: 0.6rem 1.4rem; margin-bottom: 1.1rem }
p { flex: 1 1 20rem; color: var(--pencil) }

.board { width: min(66rem, 100vw - 1.5rem); max-width: none; background: var(--sheet) }

header { display: flex; align-items: start; justify-content: space-between; gap: 1rem }
h2 { font-size: clamp(1.3rem, 3vw, 1.8rem); line-height: 1.2 }
footer { display: flex; flex-wrap: wrap; align-items: center; gap: 0.5rem }

/* Pin is as wide as Pinned, so that a double click's first half doesn't move it. */
.end { min-width: 6rem; margin-left: auto }

.easel { display: grid; grid-template-columns: 1fr 21rem; align-items: start; gap: 1.5rem }

/* The chains keep their room, so that the list below stays put when a longer one is chosen. */
.workings { display: grid; grid-template-rows: minmax(11.5rem, auto) auto; gap: 0.5rem }

fieldset { display: grid; gap: 0; margin: 0; padding: 0; border: 0 }
label { display: flex; align-items: center; gap: 0.5rem; padding: 0.25rem 0.3rem; border-top: 1px solid var(--rule); cursor: pointer }
.parts { flex: 1; font-weight: 400 }
b { color: var(--tone) }
small { flex: none; color: var(--pencil) }

/* The board ends above the notices. Its buttons stay at its foot, and move up if those need more room. */
@media screen {
  .board { bottom: calc(var(--notices) + 0.5rem); max-height: calc(100% - var(--notices) - 2rem); padding-bottom: 0; scroll-padding-bottom: 7rem }
  footer { position: sticky; bottom: 0; margin-top: 0.5rem; padding-block: 0.75rem; background: var(--sheet) }
}

@media screen and (max-width: 52rem), print and (orientation: portrait) {
  .easel { grid-template-columns: 1fr }
}

@media print {
  header button, footer, fieldset { display: none }
}

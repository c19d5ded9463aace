.chains { display: grid; grid-template-columns: 1fr 1fr; align-items: start; gap: 0.6rem }

.chain { min-width: 0; margin: 0; padding: 0; list-style: none; font-size: 0.92rem; line-height: 1.25; text-align: center }
.chain li { display: flex; flex-direction: column; align-items: center; margin: 0 }

.stop { max-width: 100%; overflow-wrap: anywhere }
.subject { color: var(--tone); font-weight: 700 }
.part { padding: 0.1rem 0.55rem; border-radius: 3px; background: var(--wash); color: #24201b; font-weight: 600 }
.general { color: var(--pencil); font-size: 0.7rem; font-style: italic; line-height: 1 }

.strike {
  display: grid;
  place-items: center;
  width: 5rem;
  height: 1.85rem;
  min-height: 0;
  padding: 0;
  background: linear-gradient(var(--tone) 0 0) center / 2px 100% no-repeat;
  cursor: pointer;
}

.strike span {
  display: grid;
  place-items: center;
  width: 1rem;
  height: 1rem;
  border: 1px solid var(--tone);
  border-radius: 50%;
  background: var(--sheet);
  color: var(--tone);
  transition: scale 0.12s;
}

.strike :global(svg) { width: 0.65rem; height: 0.65rem; stroke-width: 3 }

@media screen {
  .strike:is(:hover, :focus-visible) span { scale: 1.35; background: var(--tone); color: var(--sheet) }
}

/* On paper a link is just its line. That's a border here, since backgrounds may not be printed. */
@media print {
  .strike { background: none }
  .strike span { width: 0; height: 100%; border-radius: 0; transition: none }
  .strike :global(svg) { display: none }
}

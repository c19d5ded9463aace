.pitch { width: min(52rem, 100vw - 1.5rem); max-width: none; background: var(--sheet) }

.controls { display: flex; flex-wrap: wrap; align-items: center; gap: 0.5rem }
h2 { margin-right: auto; font-size: 1.5rem }

.paper { display: grid; grid-template-columns: repeat(2, minmax(0, 1fr)); gap: 1rem 1.5rem; overflow-wrap: anywhere }
.running-head { display: flex; grid-column: 1 / -1; justify-content: space-between; gap: 1rem; border-bottom: 3px double var(--ink) }
.running-head span { flex: none; color: var(--pencil) }

.rough { display: flex; flex-direction: column; gap: 0.3em; text-align: center }
h3 { font-size: 1.15em; line-height: 1.2 }
.trail { color: var(--tone); font-size: 0.85em; line-height: 1.25 }

@media screen and (max-width: 36rem) {
  .paper { grid-template-columns: minmax(0, 1fr) }
}

@media print {
  /* The dialog is drawn inside its pair's section, so it's all the rest of the page that goes. */
  :global(.page:has(.pitch)) { max-width: none; padding: 0 }
  :global(.page:has(.pitch) :not(.pitch, .pitch *, :has(.pitch))) { display: none }

  .pitch { display: block; width: auto; margin: 0; padding: 0; background: none }
  .controls { display: none }

  /* Each rough has a quarter of a sheet. Its sketch takes the room that its words leave. */
  .paper {
    grid-template-rows: auto repeat(2, minmax(0, 1fr));
    gap: 3mm 6mm;
    height: min(98vh, 245mm);
    margin: 0;
    font-size: 9.5pt;
    break-inside: avoid;
  }

  .paper + .paper { break-before: page }
  .rough :global(figure) { min-height: 0 }
  .rough :global(.sketch) { flex: 0 1 68mm; align-self: center; width: auto; max-width: 100%; min-height: 0 }
}

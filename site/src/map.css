/* map.stet supplies the sizes that its layout depends on. */

.scroller { overflow-x: auto; border: 1px solid var(--rule); border-radius: 3px; background: var(--sheet) }
.map { --end-padding: 0.8rem; --subject-height: 2.2rem; display: flex; padding: var(--end-padding) var(--side-padding) }

.side { flex-basis: 0; min-width: 0 }
h2 { height: var(--subject-height); overflow: hidden; color: var(--tone); font-size: var(--subject-font-size); white-space: nowrap; text-overflow: ellipsis }
.second h2 { text-align: right }

.tree { position: relative }
.lines { display: block; width: 100%; height: 100%; overflow: visible; fill: none; stroke: var(--tone) }
.lines path { vector-effect: non-scaling-stroke }
.second .tree { direction: rtl }
.second .lines { scale: -1 1 }

.node { position: absolute; display: flex; align-items: center; font-size: 0.82rem; line-height: 1.1 }
.node :global(.strike) { flex: none; width: 1.5rem; margin-inline-start: -0.25rem; background: none }
.node :global(.part) { padding-inline: 0.3rem; overflow-wrap: normal }
/* In a face that's wider than was guessed, a word breaks before it runs into the lines. */
.name { display: grid; min-width: 0; padding-inline: 0.2rem; background: var(--sheet); direction: ltr; text-align: center }

.scenes { flex: 0 0 var(--scenes-width); margin: var(--subject-height) 0 0; padding: 0; list-style: none }
.scenes li { margin: 0; padding-block: 3px }

.scenes button {
  display: flex;
  align-items: center;
  justify-content: start;
  gap: 0.4rem;
  width: 100%;
  height: 100%;
  padding: 0 0.4rem 0 0;
  overflow: hidden;
  border: 1.5px solid var(--ink);
  font: 700 0.8rem / 1.1 var(--font-heading);
  text-align: start;
  white-space: normal;
}

.scenes :global(.sketch) { flex: none; width: 72px; height: 45px; border: 0 }

@media screen {
  .lines path, .node > :global(*) > :global(*), .scenes li { transition: opacity 0.15s }
  path.dim, li.dim, .node.dim > :global(*) > :global(*) { opacity: 0.22 }
}

/* On paper the map has one sheet, with no controls. It's scaled down, as one picture, to the room
   that the page's headings leave. */
@media print {
  :global(.page:has(.map):not(:has(> dialog[open]))) {
    height: 99vh;
    padding: 0;

    &, :global(:is(main, [role="tabpanel"])) { display: flex; flex: 1; flex-direction: column }
    :global(:is(.brief, .toolbar)) { display: none }
    :global(.tally) { margin-block: 0.5rem }
  }

  .narrow-only { display: none }
  .scroller { flex: 1; container-type: size; overflow: clip; border: 0; background: none }

  .map {
    --width: calc(var(--sides) + var(--middle));

    /* There's room for a subject to take a second line. */
    --height: calc(var(--rows) + 2 * (var(--end-padding) + var(--subject-height)));

    /* tan(atan2(a, b)) is a / b, since not every browser can divide by a length. */
    --scale: min(1, tan(atan2(100cqw, var(--width))), tan(atan2(100cqh, var(--height))));

    align-items: end;
    width: calc(100% / var(--scale));
    background: var(--sheet);
    scale: var(--scale);
    transform-origin: 0 0;
  }

  .side { min-width: var(--side) }
  h2 { height: auto; min-height: var(--subject-height); white-space: normal; overflow-wrap: anywhere }

  /* A word's background hides the line that runs under it, which would otherwise cross it out. Some
     of the cross's room goes after the word, so that a line always shows between a part and its scene. */
  .name { print-color-adjust: exact }
  .node { padding-inline-end: 0.5rem }
  .node :global(.strike) { width: 1rem; visibility: hidden }
}

.board { width: min(66rem, 100vw - 1.5rem); max-width: none; background: var(--sheet) }

header { display: flex; align-items: start; justify-content: space-between; gap: 1rem }
h2 { font-size: clamp(1.3rem, 3vw, 1.8rem); line-height: 1.2 }
footer { display: flex; flex-wrap: wrap; align-items: center; gap: 0.5rem }

/* Pin is as wide as Pinned, so that a double click's first half doesn't move it. */
.end { min-width: 6rem; margin-left: auto }

.easel { display: grid; grid-template-columns: 1fr 21rem; align-items: start; gap: 1.5rem }

/* The chains keep their room, so that the list below stays put when a longer one is chosen. */
.workings { display: grid; grid-template-rows: minmax(11.5rem, auto) auto; gap: 0.5rem }

fieldset { display: grid; gap: 0; margin: 0; padding: 0; border: 0 }
label { display: flex; align-items: center; gap: 0.5rem; padding: 0.25rem 0.3rem; border-top: 1px solid var(--rule); cursor: pointer }
.parts { flex: 1; font-weight: 400 }
b { color: var(--tone) }
small { flex: none; color: var(--pencil) }

/* The board ends above the notices. Its buttons stay at its foot, and move up if those need more room. */
@media screen {
  .board { bottom: calc(var(--notices) + 0.5rem); max-height: calc(100% - var(--notices) - 2rem); padding-bottom: 0; scroll-padding-bottom: 7rem }
  footer { position: sticky; bottom: 0; margin-top: 0.5rem; padding-block: 0.75rem; background: var(--sheet) }
}

/* The picture has the board's greatest height, less its border and what's above and below. */
@media screen {
  .board {
    --above: calc(var(--header) + 2.5rem);
    --below: var(--footer);
    --room: calc(100dvh - var(--notices) - 2rem - 2px - var(--above) - var(--below));

    /* That's the picture's shape, inside a frame of 2px. */
    --widest: calc((var(--room) - 4px) * 320 / 242 + 4px);
  }

  /* One that fits keeps its size. One that doesn't gives up twice its excess, until it has 2rem to spare. */
  .easel > :global(.sketch) { justify-self: center; width: min(100%, max(2 * var(--widest) - 100%, var(--widest) - 2rem)) }
}

/* In a low window the title can scroll away. */
@media screen and (height < 600px) { .board { --above: 0px } }

/* If the chains are beside it, the picture then stops at the top, so she can't scroll past it. A
   margin below would push it on at the very end. */
@media screen and (height < 600px) and (width > 52rem) {
  .easel > :global(.sketch) { position: sticky; top: -1.5rem }
  .easel, footer { margin-block: 0 }
}

/* Here the buttons would leave the picture next to no room, so they scroll too. */
@media screen and (height <= 256px), screen and (height <= 360px) and (width <= 360px) {
  .board { --below: 0px }
  footer { position: static }
}

@media screen and (max-width: 52rem), print and (orientation: portrait) {
  .easel { grid-template-columns: 1fr }
}

@media print {
  header button, footer, fieldset { display: none }
}

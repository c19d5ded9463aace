.board { width: min(66rem, 100vw - 1.5rem); max-width: none; background: var(--sheet) }

header { display: flex; align-items: start; justify-content: space-between; gap: 1rem }
h2 { font-size: clamp(1.3rem, 3vw, 1.8rem); line-height: 1.2 }
footer { display: flex; flex-wrap: wrap; align-items: center; gap: 0.5rem }

/* Pin is as wide as Pinned, so that a double click's first half doesn't move it. */
.end { min-width: 6rem; margin-left: auto }

.easel { display: grid; grid-template-columns: 1fr 21rem; align-items: start; gap: 1.5rem }

/* The chains keep their room, so that the list below stays put when a longer one is chosen. */
.workings { display: grid; grid-template-rows: minmax(11.5rem, auto) auto; gap: 0.5rem }

fieldset { display: grid; gap: 0; margin: 0; padding: 0; border: 0 }
label { display: flex; align-items: center; gap: 0.5rem; padding: 0.25rem 0.3rem; border-top: 1px solid var(--rule); cursor: pointer }
.parts { flex: 1; font-weight: 400 }
b { color: var(--tone) }
small { flex: none; color: var(--pencil) }

@media screen and (width <= 52rem), print and (orientation: portrait) {
  .easel { grid-template-columns: 1fr }
}

/* On the screen the board ends above the notices, and its picture is sized to be seen whole.
   board.stet supplies --notices, --header and --footer, which are heights, and the picture's shape. */
@media screen {
  .board {
    /* There's always room for a notice of three lines, so that one moves nothing as it comes or goes. */
    --notices-room: max(84px, var(--notices));
    --outside: calc(var(--notices-room) + 2rem);

    /* These two are what the look gives a dialog. */
    --board-border: 1px;
    --board-padding: 1.5rem;

    bottom: calc(var(--notices-room) + 0.5rem);
    max-height: calc(100% - var(--outside));
    padding-bottom: 0;
    scroll-padding-bottom: 7rem;
  }

  footer { margin-top: 0.5rem; padding-block: 0.75rem; background: var(--sheet) }

  .easel > :global(.sketch) {
    /* --above and --below are what stays in sight with the picture, as the window's size allows. */
    --room: calc(100dvh - var(--outside) - 2 * var(--board-border) - var(--above, 0px) - var(--below, 0px));
    --widest: calc((var(--room) - 2 * var(--frame)) * var(--picture-width) / var(--picture-height) + 2 * var(--frame));

    /* One that fits keeps its size. One that doesn't gives up twice its excess, until it has 2rem to spare. */
    width: min(100%, max(2 * var(--widest) - 100%, var(--widest) - 2rem));
    justify-self: center;
  }

  /* The buttons stay at the foot, unless they'd leave the picture next to no room. */
  @media (height > 360px), (height > 256px) and (width > 360px) {
    .easel { --below: var(--footer) }
    footer { position: sticky; bottom: 0 }
  }

  /* A window that's high enough shows the title too, and the gap under it. */
  @media (height >= 600px) {
    .easel { --above: calc(var(--board-padding) + var(--header) + 1rem) }
  }

  /* In a lower one, a picture that's beside its chains stops at the top, so she can't scroll past it.
     A margin below would push it on at the very end. */
  @media (height < 600px) and (width > 52rem) {
    .easel > :global(.sketch) { position: sticky; top: calc(-1 * var(--board-padding)) }
    .easel, footer { margin-block: 0 }
  }
}

/* On paper the board takes the place of the page, which would still take up blank sheets. */
@media print {
  :global(.page:has(> .board[open]) > :is(header, main)) { display: none }
  header button, footer, fieldset { display: none }
}

@import "stet/look";

@palette { color: #b8431c; gray: warm; buttons: ink }

:root {
  --font-heading: "Iowan Old Style", "Palatino Linotype", Palatino, Georgia, "Liberation Serif", serif;
  --radius: 4px;
  --desk: light-dark(#f3ecdd, #1d1b18);
  --sheet: light-dark(#fffdf7, #2a2723);
  --ink: light-dark(#24201b, #efe8da);
  --pencil: light-dark(#6b6254, #b3a996);
  --rule: light-dark(#d9cfba, #48423a);
}

/* Each subject keeps its color everywhere: deep on paper, a tone for text, and a pale wash. */
.first { --deep: #a93c14; --tone: light-dark(var(--deep), #ffa877); --wash: #ffc48f }
.second { --deep: #145f8f; --tone: light-dark(var(--deep), #83c9f2); --wash: #a9dcf5 }

html, body { background: var(--desk); color: var(--ink) }
h1, h2, h3 { font-family: var(--font-heading); letter-spacing: 0; margin: 0 }
p { margin: 0 }

/* A view that's printed in a way of its own has those rules in its own sheet, such as src/map.css. */
.page {
  max-width: 78rem;
  margin-inline: auto;
  padding-top: 1rem;
  padding-inline: clamp(0.9rem, 3vw, 2rem);

  /* The page's last buttons can be scrolled clear of a notice, even one with a warning. */
  @media screen { padding-bottom: 10rem }
  @media print { padding-bottom: 4rem }
}

.masthead {
  display: flex;
  flex-wrap: wrap;
  align-items: baseline;
  justify-content: space-between;
  gap: 0 1rem;
  padding-bottom: 0.5rem;
  border-bottom: 4px double var(--ink);

  h1 { font-size: 1.55rem; font-weight: 700 }
  p { font: italic 1.05rem var(--font-heading); color: var(--pencil) }
}

/* A save can fail wherever she has scrolled to, so this warning stays in sight. */
.unsaved { position: sticky; top: 0.5rem; z-index: 2; margin-top: 0.8rem }
@media print { .unsaved { display: none } }

/* A notice can name a long subject, which mustn't push its Undo off the screen. */
[data-kind] { overflow-wrap: anywhere }

.brief { display: grid; gap: 0.6rem; padding-block: 1.3rem 0.5rem }

.sentence {
  display: grid;
  grid-template: "lead first and second" ". first-offer . second-offer" / auto minmax(0, 11em) auto minmax(0, 11em);
  justify-content: start;
  align-items: baseline;
  column-gap: 0.7rem;
  font: clamp(1.35rem, 3vw, 2.1rem) var(--font-heading);

  > :first-child { grid-area: lead; white-space: nowrap }
  .and { grid-area: and }
  .field.first { grid-area: first }
  .field.second { grid-area: second }
  .offer.first { grid-area: first-offer }
  .offer.second { grid-area: second-offer }

  input {
    width: 100%;
    height: auto;
    padding: 0.05em 0.3em;
    border: 0;
    border-bottom: 3px solid var(--tone);
    border-radius: 4px 4px 0 0;
    background: var(--sheet);
    color: var(--tone);
    font: inherit;
    font-weight: 700;
  }

  .floating-panel { font: 1rem var(--font-sans) }

  @media (max-width: 44rem) {
    grid-template: "lead lead" "first first" "first-offer first-offer" "and second" ". second-offer" / auto minmax(0, 1fr);
    .field { margin-top: 0.4rem }
  }
}

.offer {
  align-self: start;
  color: var(--pencil);
  font: 0.9rem var(--font-sans);
  overflow-wrap: anywhere;

  p { display: flex; flex-wrap: wrap; align-items: center; gap: 0.2rem 0.6rem; margin-top: 0.4rem }
  b { color: var(--tone) }
  button { max-width: 100%; height: auto; white-space: normal }
}

.tools { display: flex; flex-wrap: wrap; gap: 0.3rem; margin-left: -0.6rem }
.linking { display: grid; grid-template-columns: repeat(auto-fit, minmax(min(100%, 20rem), 1fr)); gap: 1rem }
.linking:empty { display: none }

.toolbar { display: flex; flex-wrap: wrap; align-items: center; justify-content: space-between; gap: 0.6rem 1rem; margin-bottom: 0.9rem }
.toolbar [role="tablist"] { flex: 1 1 auto; margin: 0; border-color: var(--rule) }
.toolbar [role="tab"] { font-size: 1rem }
[role="tabpanel"] { padding: 0 }

@media (max-width: 30rem) {
  .toolbar [role="tablist"] { flex-wrap: wrap; justify-content: space-between; gap: 0 0.4rem }
  .toolbar [role="tab"] { gap: 0.15rem; padding-inline: 0; font-size: 0.875rem }
  .toolbar .badge { padding-inline: 0.25rem }
}

.reach { display: flex; align-items: center; gap: 0.5rem; color: var(--pencil) }
.reach select { width: auto }

.tally { margin-bottom: 0.9rem; color: var(--pencil) }
.tally strong { color: var(--ink) }

[tabindex="-1"]:focus { outline: none }

.cards { display: grid; grid-template-columns: repeat(auto-fill, minmax(min(100%, 20rem), 1fr)); gap: 1.4rem }

.metaphor {
  display: flex;
  flex-direction: column;
  gap: 0.8rem;
  padding: 0.9rem;
  border: 1px solid var(--rule);
  border-radius: 3px;
  background: var(--sheet);
  box-shadow: 0 2px 6px #3a2c1014;

  .picture { cursor: zoom-in }
  .open { margin-left: auto }
  .heading { display: flex; align-items: start; justify-content: space-between; gap: 0.6rem }
  .heading button { flex: none; min-width: 5.4rem }
  h3 { font-size: 1.3rem; line-height: 1.2 }
  footer { display: flex; flex-wrap: wrap; gap: 0.2rem; margin-top: auto; padding-top: 0.6rem; border-top: 1px solid var(--rule) }
}

.facts { color: var(--pencil); font-size: 0.72rem; font-weight: 600; letter-spacing: 0.06em; text-transform: uppercase }
.gist { font: italic 1rem var(--font-heading); color: var(--pencil) }

.no-results {
  display: grid;
  justify-items: center;
  gap: 0.7rem;
  padding: 4rem 1.2rem;
  border: 2px dashed var(--rule);
  text-align: center;
  overflow-wrap: anywhere;

  h2 { font-size: 1.6rem }
  p { max-width: 34rem; color: var(--pencil) }
}

/* A sketch is ink on paper in the dark too. */
.sketch { --frame: 2px; display: block; width: 100%; height: auto; background: #fffdf7; border: var(--frame) solid #24201b }

.drawing { fill: #fffdf7; stroke: #24201b; stroke-width: 1.8; stroke-linecap: round; stroke-linejoin: round }
.drawing g { transition: fill 0.3s }
.line, .dots { fill: none }
.dots { stroke-dasharray: 2 8 }
.ink { fill: #24201b }
.drawing .first, .drawing .second { fill: var(--wash) }

.label path { fill: none; stroke: var(--deep); stroke-width: 1.4 }
.label circle { fill: var(--deep); stroke: #fffdf7 }
.label rect { fill: var(--wash); stroke: #24201b; stroke-width: 1.5 }

.label text {
  fill: #24201b;
  font-family: "Chalkboard SE", "Comic Neue", "Segoe Print", var(--font-sans);
  font-weight: 700;
  text-anchor: middle;
  text-transform: uppercase;
  dominant-baseline: central;
}

/* A label that's no subject's points in green, so that its line isn't taken for part of the drawing. */
.other { --deep: #2f7a3d; --wash: #fffdf7 }
.worded .label text { text-transform: none; white-space: pre }

figure { display: flex; flex-direction: column; gap: 0.4em; margin: 0 }
figcaption { margin: 0; color: var(--ink); font: italic 1.05em / 1.25 var(--font-heading); text-align: center; white-space: pre-wrap; overflow-wrap: anywhere }

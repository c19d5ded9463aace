.pin-button[aria-pressed="true"] { background: var(--ink); color: var(--sheet) }
.pin-button[aria-pressed="true"] :global(svg), .pin-mark :global(svg) { fill: currentColor }
.pin-mark { display: inline-flex; flex: none; margin-left: auto }

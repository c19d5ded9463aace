.shortlist { display: grid; grid-template-columns: minmax(0, 1fr); gap: 2.2rem }

.pair > header { display: flex; flex-wrap: wrap; align-items: center; gap: 0.4rem 0.6rem; margin-bottom: 0.8rem }
.pair h2 { margin-right: auto; font-size: 1.6rem; font-weight: 400; overflow-wrap: anywhere }
h2 b { color: var(--tone) }

.pin { overflow-wrap: anywhere }
.unpin { margin-left: auto }

.held { border-style: dashed; box-shadow: none }
.held :global(.drawing) { opacity: 0.35 }
.hold { display: grid; gap: 0.4rem; padding: 0.7rem 0.8rem; border-radius: 3px; background: var(--desk) }

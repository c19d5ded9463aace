.chains { display: grid; grid-template-columns: 1fr 1fr; align-items: start; gap: 0.6rem }

.chain { min-width: 0; margin: 0; padding: 0; list-style: none; font-size: 0.92rem; line-height: 1.25; text-align: center }
.chain li { display: flex; flex-direction: column; align-items: center; margin: 0 }

.stop { max-width: 100%; overflow-wrap: anywhere }
.subject { color: var(--tone); font-weight: 700 }
.part { padding: 0.1rem 0.55rem; border-radius: 3px; background: var(--wash); color: #24201b; font-weight: 600 }
.general { color: var(--pencil); font-size: 0.7rem; font-style: italic; line-height: 1 }

.link-line { width: 2px; height: 1.5rem; background: var(--tone) }

.firing { display: grid; grid-template-columns: auto minmax(0, 1fr); gap: .75rem; padding-top: 1rem; border-top: 1px solid var(--border) }
.firing > .stack { --gap: .5rem }
.firing small { display: block }
.byline { display: grid; grid-template-columns: minmax(0, 1fr) auto; gap: .5rem; align-items: start; overflow-wrap: anywhere }

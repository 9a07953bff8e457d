.sample { --gap: .5rem; padding-block: .75rem }
.sample > :global(*) { margin-block: 0 }
.sample + .sample { border-top: 1px solid var(--border) }
.sample-heading { display: grid; grid-template-columns: auto minmax(0, 1fr) auto; gap: .75rem; align-items: center }
.tile-number { min-width: 2.75rem; padding: .4rem; border-radius: 8px; background: var(--clay); font: 700 1.5rem/1.25 var(--font-heading); text-align: center }
.tile-status { display: flex; flex-wrap: wrap; gap: .25rem .5rem; align-items: baseline }
.tile-status p { margin: 0 }

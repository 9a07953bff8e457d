.sample { --gap: .5rem; padding-block: .75rem }
.sample > :global(*) { margin-block: 0 }
.sample + .sample { border-top: 1px solid var(--border) }
.sample-heading { display: grid; grid-template-columns: auto minmax(0, 1fr) auto; gap: .75rem; align-items: center }
.tile-number { min-width: 2.75rem; padding: .4rem; border-radius: 8px; background: var(--clay); font: 700 1.5rem/1.25 var(--font-heading); text-align: center }
.tile-status { display: flex; flex-wrap: wrap; gap: .25rem .5rem; align-items: baseline }
.tile-status p { margin: 0 }
.tile-buttons { display: flex; gap: .5rem }

/* On a phone the buttons get a line of their own, so that they don't squeeze the name. */
@media (max-width: 30rem) {
  .tile-buttons { grid-column: 1 / -1; justify-content: end }
  .tile-buttons > :global(button) { width: calc(50% - .25rem); min-height: 2.75rem }
}

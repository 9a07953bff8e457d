.shelf { display: grid; grid-template-columns: repeat(auto-fill, minmax(min(21rem, 100%), 1fr)); gap: 1.25rem }
.challenge { position: relative; display: flex; flex-direction: column; gap: .4rem }
.challenge > * { margin: 0 }
.challenge:hover { border-color: var(--primary-text) }
.challenge h3 { font: 700 1.35rem/1.25 var(--font-heading) }
.challenge h3 a { color: inherit; text-decoration: none }
.challenge > .row { margin-top: auto; padding-top: .5rem }

/* The title's link covers the whole card. */
.challenge h3 a::after { content: ""; position: absolute; inset: 0 }

.challenge > .rack { display: flex; gap: .4rem; margin-bottom: .5rem; padding: 1rem; overflow: hidden; border-radius: 8px; background: var(--clay) }

@import "stet/look";

/* Terracotta on warm gray. Each screen's own styles are in a sheet beside it, in src/. */
@palette { color: #a8492b; gray: warm }

:root {
  --font-size: 15px;
  --font-heading: "Iowan Old Style", "Palatino Linotype", Palatino, Georgia, "Liberation Serif", serif;
  --clay: light-dark(#f4ece1, #27211c);
}

h1 { font-size: 2.1rem }
h2 { font: 700 1.4rem/1.25 var(--font-heading) }
h1, h2, h3, p, dd { overflow-wrap: anywhere }
.brand { font-family: var(--font-heading); font-size: 1.2rem }
.account-link { display: flex; align-items: center; gap: .5rem; color: inherit; text-decoration: none }

.sign-in { width: 100%; max-width: 24rem; margin-inline: auto }
.signed-out { visibility: hidden }
.sign-in-again { width: 26rem; border: 0; background: none; box-shadow: none }
.sign-in-again[open] { display: grid; gap: 1rem }
.sign-in-again > .row { order: -1 }
.sign-in-again::backdrop { background: var(--background) }
fieldset[name=code] { display: contents }

.field-row { display: flex; gap: 1rem; align-items: start }
.field-row > :not(svg) { flex: 1; min-width: 0 }
.field-row input { width: 100% }
.tile { flex: none; filter: drop-shadow(0 1px 1.5px #0003) }
.with-tile { display: flex; align-items: center; gap: .75rem; min-width: 0; overflow-wrap: anywhere }
.with-tile small { display: block }

/* A name with no spaces breaks too, so that it can't push its figures out of their table. */
.weights .wrap { overflow-wrap: anywhere }

.prose { max-width: 70ch; white-space: pre-line }
hgroup > .lead { margin-top: .5rem; color: var(--foreground) }
.halves { display: grid; grid-template-columns: repeat(auto-fit, minmax(min(24rem, 100%), 1fr)); gap: 1.25rem; align-items: start }

/* A recipe prints as a sheet to take to the glaze room. */
@media print { .screen-only { display: none } }

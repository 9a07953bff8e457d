.drawing { --shape: var(--width) / var(--height); width: 100%; aspect-ratio: var(--shape); min-height: clamp(16rem, var(--height) * 1px + 2px, 70svh); max-height: calc(var(--height) * 1px + 2px); container-type: size; border: 1px solid var(--border); border-radius: 12px; overflow: hidden; background: var(--clay) }

/* A finger on the tree drags it, so there has to be room beside it for scrolling the page. */
@media screen and (pointer: coarse), screen and (max-width: 40rem) { .drawing { max-height: min(var(--height) * 1px + 2px, 70svh) } }

/* The picture has the tree's own shape, so that it can't be dragged off into blank space. */
.drawing :global(.zoomable-fit) { width: min(var(--width) * 1px, 100cqw, 100cqh * var(--shape)); height: auto; aspect-ratio: var(--shape); margin: auto }

/* Paper can't be dragged, so it gets the whole tree. */
@media print { .drawing :global(.zoomable-picture) { scale: none !important; translate: none !important } }

/* At the bottom of a tall tree, these would be out of sight. */
.drawing :global(.zoomable-buttons) { inset: .5rem auto auto .5rem }
.drawing :global(.zoomable-buttons button) { background: var(--card) }

.branch path { fill: none; stroke: color-mix(in oklab, var(--muted-foreground) 40%, var(--clay)) }
.branch.carries path { stroke: color-mix(in oklab, var(--primary-text) 60%, var(--clay)) }
.branch text { fill: var(--primary-text); stroke: var(--clay); stroke-width: 3; paint-order: stroke; font-size: 12px; font-weight: 700; text-anchor: end }

.face { fill: var(--card); stroke: var(--border) }
.mine .face { stroke: var(--primary-text); stroke-width: 2 }
.withdrawn .face { fill: var(--clay); stroke: var(--muted-foreground); stroke-dasharray: 4 4 }
.node:hover .face, .node:focus-within .face { fill: var(--accent) }
.node a { display: grid; align-content: center; height: 100%; padding: 0 10px 0 55px; color: var(--foreground); font-size: 12.5px; line-height: 1.45; text-decoration: none; outline-offset: -3px }
.node strong { font: 700 16px/1.3 var(--font-heading) }
.node strong, .node span { overflow: hidden; text-overflow: ellipsis; white-space: nowrap }
.foot { display: flex; justify-content: space-between; gap: 6px; color: var(--muted-foreground) }
.foot b { color: var(--primary-text) }

.drawing { border: 1px solid var(--border); border-radius: 12px; overflow: hidden; background: var(--clay) }
.paper { display: grid; grid-template-columns: minmax(0, 1fr); place-items: center; min-height: 16rem; padding-block: 2rem 1rem; background: var(--clay) }
#tree { max-width: 100%; height: auto }

/* At the bottom of a tall tree, these would be out of sight. */
.drawing :global(.zoomable-buttons) { inset: .5rem auto auto .5rem }
.drawing :global(.zoomable-buttons button) { background: var(--card) }

.branch path { fill: none; stroke: color-mix(in oklab, var(--muted-foreground) 40%, var(--clay)) }
.branch.carries path { stroke: color-mix(in oklab, var(--primary-text) 60%, var(--clay)) }
.branch text { fill: var(--primary-text); stroke: var(--clay); stroke-width: 3; paint-order: stroke; font-size: 12px; font-weight: 700; text-anchor: end }

.face { fill: var(--card); stroke: var(--border) }
.mine .face { stroke: var(--primary-text); stroke-width: 2 }
.withdrawn .face { fill: var(--clay); stroke: var(--muted-foreground); stroke-dasharray: 4 4 }
.node:hover .face, .node:focus-within .face { fill: var(--accent) }
.node a { display: grid; align-content: center; height: 100%; padding: 0 10px 0 55px; color: var(--foreground); font-size: 12.5px; line-height: 1.45; text-decoration: none; outline-offset: -3px }
.node strong { font: 700 16px/1.3 var(--font-heading) }
.node strong, .node span { overflow: hidden; text-overflow: ellipsis; white-space: nowrap }
.foot { display: flex; justify-content: space-between; gap: 6px; color: var(--muted-foreground) }
.foot b { color: var(--primary-text) }

.formula :global(tr:has(.badge)) { --row-background: color-mix(in oklab, var(--primary) 7%, var(--card)) }
.method { display: grid; grid-template-columns: auto 1fr; gap: .4rem 1.25rem; align-items: baseline }
.method dd, .method dt { margin: 0 }
.method small { display: block; color: var(--primary-text) }

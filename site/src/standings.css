.place { display: inline-grid; place-items: center; min-width: 1.9rem; height: 1.9rem; border-radius: 1rem; background: var(--clay); font-weight: 600 }
.place.first { background: var(--primary); color: var(--primary-foreground) }

.leaders { display: flex; align-items: center; gap: .5rem; color: var(--primary-text); font-weight: 600 }

/* On a phone each row is a flex line. The name takes its spare room, so it's beside the place. */
.standings :global(tbody tr > :first-child) { flex: none }
.standings :global(tbody tr > :nth-child(2)) { flex: 1; justify-content: start; text-align: start }

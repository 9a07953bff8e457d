.place { display: inline-grid; place-items: center; min-width: 1.9rem; height: 1.9rem; border-radius: 1rem; background: var(--clay); font-weight: 600 }
.place.first { background: var(--primary); color: var(--primary-foreground) }

.leaders { display: flex; align-items: center; gap: .5rem; color: var(--primary-text); font-weight: 600 }

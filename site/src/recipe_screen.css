.breadcrumbs { display: flex; flex-wrap: wrap; align-items: center; gap: .35rem; color: var(--muted-foreground); overflow-wrap: anywhere }
.heading { flex: 1 1 24rem; gap: 1.25rem; align-items: start }
.promise { font: italic 1.25rem/1.35 var(--font-heading) }
.batch { display: flex; align-items: center; gap: .5rem }
.batch input { width: 5.5rem; text-align: end }

/* The reports get a column to themselves, however long that grows. */
.recipe { grid-template-rows: auto 1fr; margin-top: 1.5rem }
.testing { grid-row: span 2 }

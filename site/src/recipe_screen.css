.breadcrumbs { display: flex; flex-wrap: wrap; align-items: center; gap: .35rem; color: var(--muted-foreground) }
.heading { flex: 1 1 24rem; gap: 1.25rem }
.promise { font: italic 1.25rem/1.35 var(--font-heading) }
.batch { display: flex; align-items: center; gap: .5rem }
.batch input { width: 5.5rem; text-align: end }

.batches { display: grid; grid-template-columns: repeat(auto-fill, minmax(min(20rem, 100%), 1fr)); gap: 1.25rem; align-items: start }
.batch, #apart article { --gap: .5rem; break-inside: avoid }
.batch > :global(*) { margin-block: 0 }
.promise { font: italic 1.1rem/1.35 var(--font-heading) }
#totals { max-width: 36rem }

/* Two tiles fit across a sheet of paper, and two or three down it. */
@media print {
  .batches { grid-template-columns: repeat(auto-fill, minmax(min(18rem, 100%), 1fr)); gap: .75rem }
  .batch { padding: .75rem; font-size: .85rem }
  .card :global(:is(td, th)) { height: auto; padding-block: .1rem }
}

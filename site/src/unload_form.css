#unload { max-width: 40rem }
.mark { --gap: .6rem }
.mark > :global(*) { margin-block: 0 }
.promise { font: italic 1.1rem/1.35 var(--font-heading) }
.mark textarea { width: 100%; min-height: 2.75rem }

/* Each outcome is a target for a thumb. */
.outcomes { display: grid; grid-template-columns: repeat(3, minmax(0, 1fr)); gap: .5rem; padding: 0; border: 0 }
.outcomes label { display: flex; flex-direction: column; align-items: center; gap: .2rem; padding: .5rem .15rem; font-size: .9rem; border: 1px solid var(--border); border-radius: 8px; text-align: center; cursor: pointer }
.outcomes label:has(:checked) { border-color: var(--primary-text); background: var(--clay) }
footer button { min-height: 2.75rem }

/* A refusal stays in sight, above a phone's nav, while the member looks for the tiles that it names. */
#unload > :global(.form-error) { position: sticky; bottom: 4.5rem; max-height: 30svh; overflow: auto }
footer { order: 1 }
footer:not(:has(button)) { display: none }

// One of a member's kiln loads.
import calls
import router
import widgets/dialog
import ../../src/loads { Summary }
import ./layout { Shell }
import ./load_forms { LoadEditor }

view LoadScreen(id: Text) at "/bench/loads/{id}" in Shell {
  live load = await Server.loads.get(id)

  <title>{@load.details.name}</title>
  <main class="flow">
    <header>
      <hgroup>
        <h1>{@load.details.name}</h1>
        <p>"{@load.firing} · batches of {@load.details.batch.with_commas()} g"</p>
      </hgroup>
      <LoadButtons load={@load}/>
    </header>
  </main>
}

view LoadButtons(load: Summary) {
  live decision = calls.deciding_on(load)
  var is_editing = false

  fn delete() {
    detail = "Its tiles' numbers will be forgotten. Any reports that you've filed will stay."
    if await dialog.confirm(
      "Delete {load.details.name}?",
      detail: detail,
      accept: "Delete",
      is_destructive: true,
    ) {
      await Server.loads.delete(load.id, @decision.seen)
      router.replace("/bench")
    }
  }

  <div class="row screen-only">
    <button on.click={@is_editing = true}>"Change name or size"</button>
    <button on.click={await delete()}>"Delete load"</button>
  </div>
  if @is_editing { <LoadEditor load={load} on.close={@is_editing = false}/> }
}

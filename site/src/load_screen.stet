// One of a member's kiln loads.
import calls
import router
import widgets/dialog
import widgets/tabs
import ../../src/loads { Summary }
import ../../src/tiles
import ./layout { Shell }
import ./load_forms { LoadEditor }
import ./load_sheet { LoadSheet }
import ./tile_list { FiringNotes, TileList }
import ./unload_form { UnloadForm }
import ./what_fits { WhatFits }

table Tab | label: Str {
  tiles   | "Tiles"
  fits    | "What fits"
  sheet   | "Sheet"
  unload  | "Unload"
}

view LoadScreen(id: Text, edit show: Tab = :tiles) at "/bench/loads/{id}" in Shell {
  live load = await Server.tiles.get(id)
  live summary = @load.summary

  <title>{@summary.details.name}</title>
  <main class="flow">
    <header>
      <hgroup>
        <h1>{@summary.details.name}</h1>
        <p>"{@summary.firing} · batches of {@summary.details.batch.with_commas()} g"</p>
      </hgroup>
      <LoadButtons load={@summary}/>
    </header>
    <FiringNotes tiles={@load.tiles}/>
    <tabs.Tabs
      id="load"
      class="screen-only"
      aria-label="Views"
      items={Tab.all}
      selected={@show}
      on.select={@show = value}
    >
      view label(tab) { {tab.label} }
    </tabs.Tabs>
    <tabs.Panel id="load" class="stack">
      match @show {
        :tiles => <TileList load={@load}/>
        :fits => <WhatFits load={@summary}/>
        :sheet => <LoadSheet load={@load}/>
        :unload => {}
      }

      // The form stays while another tab is shown, and so does what's typed in it.
      <div hidden={@show != :unload}><UnloadForm load={@load}/></div>
    </tabs.Panel>
  </main>
}

view LoadButtons(load: Summary) {
  live decision = calls.deciding_on(load)
  var is_editing = false

  fn delete() {
    detail = "Its tiles' numbers will be forgotten. Any reports that you've filed will stay."
    if await dialog.confirm(
      "Delete {load.details.name}?",
      detail: detail,
      accept: "Delete",
      is_destructive: true,
    ) {
      await Server.loads.delete(load.id, @decision.seen)
      router.replace("/bench")
    }
  }

  <div class="row screen-only">
    <button on.click={@is_editing = true}>"Change name or size"</button>
    <button on.click={await delete()}>"Delete load"</button>
  </div>
  if @is_editing { <LoadEditor load={load} on.close={@is_editing = false}/> }
}

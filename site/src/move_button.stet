// Moves a waiting tile to another of the member's loads.
import widgets/dialog
import widgets/toasts
import ../../src/loads { Summary }
import ../../src/moving
import ../../src/tiles { ShownTile }

pub view MoveButton(load: Summary, tile: ShownTile) {
  var is_choosing = false

  <button aria-label="Move tile {tile.number}" on.click={@is_choosing = true}>"Move"</button>
  if @is_choosing {
    <Targets load={load} tile={tile} on.close={@is_choosing = false}/>
  }
}

view Targets(load: Summary, tile: ShownTile, on.close) {
  live offers = Server.moving.targets(load.id, tile.number)

  fn move_to(target: Summary) {
    await Server.moving.move(load.id, tile.number, target.id)
    toasts.show("Tile {tile.number} is now on {target.details.name}.", kind: :success)
  }

  <dialog.Dialog id="move" aria-label="Where to move it" on.close={on.close()}>
    <div class="stack">
      <h2>"Move tile {tile.number}, {tile.card.promise.name}"</h2>
      if @offers.failure is some(refusal) {
        <p class="alert warning">{refusal.message}</p>
      } else if @offers is some(offers) {
        if offers.is_empty() {
          <p>
            "You have no other load with this cone and atmosphere. You can "
            <a href="/bench">"start one on your bench"</a> "."
          </p>
        } else {
          <p class="muted">"It keeps its number."</p>
          for offer in offers key offer.load.id {
            Summary { details, numbers, .. } = offer.load
            <button
              class="target"
              disabled={offer.refusal is not none}
              on.click={await move_to(offer.load)}
            >
              <strong>{details.name}</strong> " "
              <small>
                {
                  offer.refusal
                    else "{numbers.size.with_noun("tile", "tiles")} · batches of {details.batch.with_commas()} g"
                }
              </small>
            </button>
          }
        }
      }
      <button on.click={on.close()}>"Cancel"</button>
    </div>
  </dialog.Dialog>
}

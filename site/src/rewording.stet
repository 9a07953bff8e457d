// What an entry promised when its tile was loaded or an outcome was chosen, beside what it does
// now.
import calls
import ../../share/glaze { Promise }
import ../../share/wording { Doubt }
import ../../src/tiles { ShownTile }
import ../../src/unloading
import ./swatch { Swatch }
import ./tile_list { is_waiting }

pub view Rewording(load_id: Text, tile: ShownTile) {
  live now = tile.card.promise
  live is_accepted = tile.accepted == @now

  if tile.added_as != @now or not @is_accepted {
    <div class="rewording alert" class.warning={not @is_accepted}>
      if tile.added_as != @now {
        <Wording label="When you loaded it" promise={tile.added_as}/>
      }
      if not @is_accepted and tile.accepted != tile.added_as {
        <Wording label="What you last accepted" promise={tile.accepted}/>
      }
      <Wording
        label={if @is_accepted { "Now, which you've accepted" } else { "Now" }}
        promise={@now}
      />
      if not @is_accepted and is_waiting(tile) { <AcceptButton load_id={load_id} tile={tile}/> }
    </div>
  }
}

// Goes beside an outcome that wasn't chosen for `promise`, or may not have been.
pub view ChangedPromise(promise: Promise, doubt: Doubt, on.keep) {
  <div class="rewording alert warning" role="alert">
    if doubt.earlier is some(was) {
      <strong>"The promise has changed. Keep your answer, or choose again."</strong>
      <Wording label="When you chose" promise={was}/>
    } else {
      <strong>"The promise may have changed. Keep your answer, or choose again."</strong>
    }
    <Wording label="Now" promise={promise}/>
    <button type="button" on.click={on.keep()}>"Keep my answer"</button>
  </div>
}

view Wording(label: Str, promise: Promise) {
  <div class="wording with-tile">
    <Swatch promise={promise} width={28}/>
    <div><small>{label}</small> "{promise.name}, {promise.surface.name}: “{promise.effect}”"</div>
  </div>
}

view AcceptButton(load_id: Text, tile: ShownTile) {
  live decision = calls.deciding_on(tile.card.promise)

  <button
    type="button"
    aria-label="Accept the new promise for tile {tile.number}"
    on.click={await Server.unloading.accept(load_id, tile.number, @decision.seen)}
  >
    "Accept the new promise"
  </button>
}

// The tiles on a kiln load, and the pieces that its other views share.
import locale
import widgets/dialog
import ../../share/words { reads_alike }
import ../../src/loading
import ../../src/tiles { Contents, ShownTile }
import ./ancestor_warnings { AncestorBadge }
import ./move_button { MoveButton }
import ./recipe_links { RecipeLink }
import ./rewording { Rewording }

pub fn is_waiting(tile: ShownTile) -> Bool { tile.card.may_test }

pub view TileList(load: Contents) {
  fn remove(tile: ShownTile) {
    detail = "The other tiles keep their numbers, and this one won't be given again."
    if await dialog.confirm(
      "Remove tile {tile.number}, {tile.card.promise.name}?",
      detail: detail,
      accept: "Remove it",
      is_destructive: true,
    ) {
      await Server.loading.remove(load.summary.id, tile.number)
    }
  }

  if load.tiles.is_empty() {
    <p class="empty">
      "There are no tiles yet. Add some from “What fits”, or from an entry's own screen."
    </p>
  }
  <div id="tiles">
    for tile in load.tiles {
      <article class="sample stack">
        <TileHeading tile={tile}>
          <div class="tile-buttons screen-only">
            if is_waiting(tile) { <MoveButton load={load.summary} tile={tile}/> }
            <button aria-label="Remove tile {tile.number}" on.click={await remove(tile)}>
              "Remove"
            </button>
          </div>
        </TileHeading>
        <TileStatus tile={tile}/>
        <Rewording load_id={load.summary.id} tile={tile}/>
      </article>
    }
  </div>
}

pub view TileHeading(tile: ShownTile, children: view()) {
  <div class="sample-heading">
    <strong class="tile-number"><span class="sr-only">"Tile "</span>"{tile.number}"</strong>
    <RecipeLink
      id={tile.challenge_id}
      card={tile.card}
      detail="{tile.challenge_title} #{tile.card.number} · by {tile.card.author}"
    />
    children()
  </div>
}

pub view TileStatus(tile: ShownTile) {
  <div class="tile-status">
    if is_waiting(tile) { <span class="badge success">"Waiting"</span> }
    <AncestorBadge card={tile.card}/>
    for reason in tile.reasons { <p class="muted">{reason}</p> }
  </div>
}

// When the waiting tiles have to be reported by, and whether they can share a firing.
pub view FiringNotes(tiles: List<ShownTile>) {
  live waiting = tiles.filter(tile => is_waiting(tile))

  if @waiting.min_by(tile => tile.closes_at.ms()) is some(soonest) {
    <p id="deadline">
      "{@waiting.size.with_noun("tile is", "tiles are")} waiting. The soonest deadline is "
      <strong>{locale.date_time(soonest.closes_at)}</strong>
      ", for {soonest.challenge_title}."
    </p>
    if @waiting.any(tile => not reads_alike(tile.formula.schedule, soonest.formula.schedule)) {
      <p id="schedules" class="alert warning">
        "These tiles' firing schedules differ, so one firing may not suit them all. The sheet gives each one's."
      </p>
    }
  }
}

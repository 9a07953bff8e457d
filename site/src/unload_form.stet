// The form that reports on a whole kiln load. It's used on a phone, beside the kiln.
import drafts
import editing { Draft }
import locale
import widgets/toasts
import ../../share/contest { Outcome }
import ../../src/tiles { Contents, Sample }
import ../../src/unloading { Mark, Unloading }
import ./layout { Field }
import ./rewording { Rewording }
import ./tile_list { TileHeading, TileStatus, is_waiting }

// There's a mark for every number that the load has given, so that what was typed for a tile stays
// in the draft, whatever becomes of the tile.
fn blank_marks(last_number: Int) -> Unloading {
  marks = List.filled_by(last_number, i => Mark { number: i + 1, outcome: none, notes: "" })
  Unloading { clay: "", marks }
}

fn has_outcome(mark: Draft<Mark>) -> Bool { mark.outcome.value() is not none }

pub view UnloadForm(load: Contents) {
  // allow(unchecked-edit): the form only adds reports, and follows the load just to get new tiles
  var draft = Draft.of(blank_marks(load.last_number))
  live waiting = load.tiles.filter(tile => is_waiting(tile)).map(tile => tile.number)
  live chosen =
    @draft.marks.filter(mark => has_outcome(mark)).filter_map(mark => mark.number.value())
  live blocked = @chosen.filter(number => not @waiting.has(number))

  // Returns what's still wanted for the tiles that go on waiting, if there are any.
  fn send(results: Unloading) -> Unloading? {
    marks = results.marks.filter(mark => mark.outcome is not none)
    left = results.marks.filter(mark => mark.outcome is none and @waiting.has(mark.number))
    await Server.unloading.unload(load.summary.id, Unloading { ..results, marks })
    toasts.show(
      "{marks.size.with_noun("report is", "reports are")} in. You can add photos on each entry's screen.",
      kind: :success,
    )
    if left.is_empty() { return none }
    Unloading { ..results, marks: left }
  }

  fn go_on_with(rest: Unloading) {
    await next_draw()
    @draft.clay.set(rest.clay)
    for mark in rest.marks { @draft.marks[mark.number - 1].notes.set(mark.notes) }
  }

  <form
    id="unload"
    edits={edit @draft}
    key={load.summary.id}
    on.submit={
      unsent = await send(form)
      form.reset()
      if unsent is some(rest) { await go_on_with(rest) }
    }
  >
    if @waiting.is_empty() {
      <p class="empty">"No tile is waiting for a report."</p>
    } else {
      <Field label="Clay body" value={edit @draft.clay}/>
    }
    for i, mark in @draft.marks key i {
      if @waiting.has(i + 1) or has_outcome(mark) or mark.notes.text() != "" {
        <MarkFields load={load} number={i + 1} mark={edit @draft.marks[i]}/>
      }
    }
    <drafts.Autosave name="unloading"/>
    <footer>
      if not @blocked.is_empty() {
        <button
          type="button"
          on.click={for number in @blocked { @draft.marks[number - 1].outcome.set(none) }}
        >
          "Leave out {if @blocked.size == 1 { "tile" } else { "tiles" }} {locale.list(@blocked.map(it => "{it}"))}"
        </button>
      }
      if not (@waiting.is_empty() and @chosen.is_empty()) {
        <button class="primary">"File my reports"</button>
      }
    </footer>
  </form>
}

view MarkFields(load: Contents, number: Int, edit mark: Draft<Mark>) {
  <article id="mark-{number}" class="mark card stack">
    if load.tiles.first_where(it => it.number == number) is some(tile) {
      <TileHeading tile={tile}/>
      <p class="promise">"“{tile.card.promise.effect}”"</p>
      if not is_waiting(tile) { <p class="alert warning">{tile.reasons.join(" ")}</p> }
      <Rewording load_id={load.summary.id} tile={tile}/>
    } else {
      <p class="alert warning">"Tile {number} has been removed from this load."</p>
    }
    <fieldset class="outcomes">
      <legend class="sr-only">"Did tile {number} get the promised effect?"</legend>
      for outcome in Outcome.all {
        <label>
          <input type="radio" value={outcome} checked={edit @mark.outcome}/> {outcome.label}
        </label>
      }
      <label><input type="radio" value={none} checked={edit @mark.outcome}/> "Not yet"</label>
    </fieldset>
    <div>
      <textarea
        aria-label="Notes on tile {number}"
        placeholder="Notes"
        value={edit @mark.notes}
      ></textarea>
    </div>
  </article>
}

// The form that reports on a whole kiln load. It's used on a phone, beside the kiln.
import drafts
import editing { Draft }
import locale
import widgets/toasts
import ../../share/contest { Clay, Outcome }
import ../../share/glaze { Notes, Promise }
import ../../share/wording
import ../../src/tiles { Contents }
import ../../src/unloading { Mark, Unloading }
import ./layout { Field }
import ./rewording { ChangedPromise, Rewording }
import ./tile_list { TileHeading, is_waiting }

table Choice | outcome: Outcome? {
  success    | :success
  miss       | :miss
  not_yet    | none
}

// `chosen_for` is what `wording.to_keep` gave when the choice was made.
data Row {
  key number: Int,
  choice: Choice = :not_yet,
  notes: Notes = "",
  chosen_for: Promise? = none,
}

data Answers { clay: Clay = "", rows: List<Row> }

// There's a row for every number up to the load's highest, so that what was typed for a tile stays
// in the draft, whatever becomes of the tile.
fn blank_answers(last_number: Int) -> Answers {
  Answers { rows: List.filled_by(last_number, i => Row { number: i + 1 }) }
}

fn has_outcome(row: Draft<Row>) -> Bool { row.choice.value()?.outcome is not none }

pub view UnloadForm(load: Contents) {
  // allow(unchecked-edit): the form only adds reports, and follows the load just to get new tiles
  var draft = Draft.of(blank_answers(load.last_number))
  live waiting = load.tiles.filter(tile => is_waiting(tile)).map(tile => tile.number)
  live chosen = @draft.rows.filter(row => has_outcome(row)).filter_map(row => row.number.value())
  live ready = load.tiles
    .filter(tile => is_waiting(tile) and tile.accepted == tile.card.promise)
    .map(tile => tile.number)
  live blocked = @chosen.filter(number => not @ready.has(number))

  // Returns the answers for the tiles that go on waiting.
  fn send(answers: Answers) -> Answers {
    marks = answers.rows.filter(row => row.choice is not :not_yet).map(row => Mark {
      number: row.number,
      outcome: row.choice.outcome,
      notes: row.notes,
      chosen_for: row.chosen_for,
    })

    rows = answers.rows.filter(row => row.choice is :not_yet and @waiting.has(row.number))
    await Server.unloading.unload(load.summary.id, Unloading { clay: answers.clay, marks })
    toasts.show(
      "{marks.size.with_noun("report is", "reports are")} in. You can add photos on each entry's screen.",
      kind: :success,
    )
    Answers { ..answers, rows }
  }

  fn go_on_with(rest: Answers) {
    await next_draw()
    @draft.clay.set(rest.clay)
    for row in rest.rows { @draft.rows[row.number - 1].notes.set(row.notes) }
  }

  <form
    id="unload"
    edits={edit @draft}
    key={load.summary.id}
    on.submit={
      rest = await send(form)
      form.reset()
      if not rest.rows.is_empty() { await go_on_with(rest) }
    }
  >
    if @waiting.is_empty() {
      <p class="empty">"No tile is waiting for a report."</p>
    } else {
      <Field label="Clay body" value={edit @draft.clay}/>
    }
    for i, row in @draft.rows key i {
      if @waiting.has(i + 1) or has_outcome(row) or row.notes.text() != "" {
        <RowFields load={load} number={i + 1} row={edit @draft.rows[i]}/>
      }
    }
    <drafts.Autosave name="unloading"/>
    <footer>
      if not @blocked.is_empty() {
        <button
          type="button"
          on.click={for number in @blocked { @draft.rows[number - 1].choice.set(:not_yet) }}
        >
          "Leave out {if @blocked.size == 1 { "tile" } else { "tiles" }} {locale.list(@blocked.map(it => "{it}"))}"
        </button>
      }
      if not (@waiting.is_empty() and @chosen.is_empty()) {
        <button class="primary">"File my reports"</button>
      }
    </footer>
  </form>
}

view RowFields(load: Contents, number: Int, edit row: Draft<Row>) {
  live found = load.tiles.first_where(it => it.number == number)

  fn choose() {
    tile = @found else return
    @row.chosen_for.set(wording.to_keep(tile.card.promise, tile.accepted))
  }

  <article id="mark-{number}" class="mark card stack">
    if @found is some(tile) {
      <TileHeading tile={tile}/>
      <p class="promise">"“{tile.card.promise.effect}”"</p>
      if not is_waiting(tile) { <p class="alert warning">{tile.reasons.join(" ")}</p> }
      <Rewording load_id={load.summary.id} tile={tile}/>

      // Rewording has already asked about a wording that's unread.
      if has_outcome(@row)
          and wording.doubt(tile.card.promise, tile.accepted, @row.chosen_for.value())
            is some(doubt)
          and not doubt.is_unread {
        <ChangedPromise promise={tile.card.promise} doubt={doubt} on.keep={choose()}/>
      }
    } else if load.moved_out.has(number) {
      <p class="alert warning">"Tile {number} has been moved to another load."</p>
    } else {
      <p class="alert warning">"Tile {number} has been removed from this load."</p>
    }
    <fieldset class="outcomes">
      <legend class="sr-only">"Did tile {number} get the promised effect?"</legend>
      for choice in Choice.all {
        <label>
          <input type="radio" value={choice} checked={edit @row.choice} on.click={choose()}/>
          {choice.outcome?.label else "Not yet"}
        </label>
      }
    </fieldset>
    <div>
      <textarea
        aria-label="Notes on tile {number}"
        placeholder="Notes"
        value={edit @row.notes}
      ></textarea>
    </div>
  </article>
}

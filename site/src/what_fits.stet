// The entries that could go on a kiln load.
import calls
import fields
import locale
import extra/data_table { DataTable, column }
import widgets/toasts
import ../../src/board { Card }
import ../../src/loading { Candidate }
import ../../src/loads { Summary }
import ./ancestor_warnings { AncestorBadge }
import ./recipe_links { RecipeLink }

data FitRow { id: Text, position: Int, name: Text, effect: Text, challenge: Text, firings: Int }

FitRow is fields.Fields

fn rows_of(candidates: [Candidate]) -> List<FitRow> {
  List.filled_by(candidates.size, position => {
    Candidate { challenge_id, challenge_title, card, .. } = candidates[position]
    FitRow {
      id: "{challenge_id} {card.number}",
      position,
      name: card.promise.name,
      effect: card.promise.effect,
      challenge: challenge_title,
      firings: card.firings,
    }
  })
}

pub view WhatFits(load: Summary) {
  live found = Server.loading.what_fits(load.id)
  live columns = [
    column("name", "Entry", sortable: false, cell_class: "wrap", also_shows: ["effect"]),
    column("challenge", "Challenge", sortable: false, cell_class: "wrap"),
    column("firings", "Firings", sortable: false, searchable: false),
    data_table.actions_column("Add", width: 96),
  ]
  live rows = @found.map(candidates => rows_of(candidates))
  live table = data_table.table(@rows, row => row.id, @columns)

  <DataTable table={@table} label="Entries that fit" empty="No entry fits this load right now.">
    view cell(row, field) {
      if @found?.get(row.position) is some(it) {
        match field {
          "name" => <div class="row">
            <RecipeLink id={it.challenge_id} card={it.card} detail={it.card.promise.effect}/>
            <AncestorBadge card={it.card}/>
          </div>
          "challenge" => <span>
            {it.challenge_title} <small class="muted">
              " closes {locale.date_time(it.closes_at)}"
            </small>
          </span>
          "firings" => "{row.firings}"
          else => <AddButton
            load={load}
            id={it.challenge_id}
            card={it.card}
            aria-label="Add {it.card.promise.name}"
          />
        }
      }
    }
  </DataTable>
}

pub view AddButton(load: Summary, id: Text, card: Card, ...button) {
  live decision = calls.deciding_on(card.promise)

  fn add() {
    number = await Server.loading.add(load.id, id, card.number, @decision.seen)
    toasts.show("{card.promise.name} is tile {number}. Write {number} on the clay.", kind: :success)
  }

  <button on.click={await add()} ...>"Add"</button>
}

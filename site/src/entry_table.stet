// A challenge's entries, to search and sort.
import fields
import extra/data_table { DataTable, column }
import ../../src/board { Board, Card }
import ./recipe_links { recipe_address }
import ./swatch { Swatch }

data EntryRow {
  number: Int,
  name: Text,
  effect: Text,
  change: Text,
  author: Text,
  successes: Int,
  firings: Int,
  kept: Int,
}

EntryRow is fields.Fields

fn EntryRow.new(card: Card) -> EntryRow {
  Card { number, promise, change, author, successes, firings, points, .. } = card
  EntryRow {
    number,
    name: promise.name,
    effect: promise.effect,
    change,
    author,
    successes,
    firings,
    kept: points.kept,
  }
}

pub view EntryTable(contest: Board) {
  live columns = [
    column("name", "Entry", cell_class: "wrap", also_shows: ["effect"]),
    column("change", "Change", cell_class: "wrap"),
    column("author", "Member", filter: true),
    column("firings", "Firings"),
    column("successes", "Successes"),
    column("kept", "Points kept"),
  ]
  live rows = contest.cards[1..].map(card => EntryRow(card))
  live table = data_table.table(@rows, row => "{row.number}", @columns, default_sort: "-kept")

  <DataTable table={@table} label="All entries" empty="Nobody has entered yet.">
    view cell(row, field) {
      if field == "name" and contest.cards.get(row.number) is some(card) {
        <div class="with-tile">
          <Swatch promise={card.promise} width={28}/>
          <div>
            <a class="row-link" href={recipe_address(contest.id, row.number)}>
              "#{row.number} {row.name}"
            </a>
            if card.withdrawal is not none { " " <span class="badge warning">"withdrawn"</span> }
            <small class="muted">{row.effect}</small>
          </div>
        </div>
      } else {
        {@table.cell_text(row, field)}
      }
    }
  </DataTable>
}

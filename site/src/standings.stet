// The members in order of what their recipes kept, and where all the points have gone.
import fields
import icons { Icon }
import locale
import extra/data_table { column }
import ../../share/points { Points }
import ../../src/board { Board, Standing }

data StandingRow {
  id: Text,
  name: Text,
  is_me: Bool,
  place: Int,
  entries: Int,
  earned: Int,
  received: Int,
  passed_up: Int,
  kept: Int,
}

StandingRow is fields.Fields

fn StandingRow.new(standing: Standing) -> StandingRow {
  Standing {
    id,
    name,
    is_me,
    place,
    entries,
    points: Points { earned, received, passed_up, kept },
  } = standing

  StandingRow { id, name, is_me, place, entries, earned, received, passed_up, kept }
}

pub view Standings(contest: Board) {
  live columns = [
    column("place", "Place", width: 88),
    column("name", "Member", cell_class: "card-top"),
    column("entries", "Entries made", cell_class: "wide-only"),
    column("earned", "Earned", cell_class: "wide-only"),
    column("received", "+ From remixes", cell_class: "wide-only"),
    column("passed_up", "− Passed up", cell_class: "wide-only"),
    column("kept", "= Kept", cell_class: "card-top"),
  ]
  live rows = contest.standings.map(standing => StandingRow(standing))
  live table = data_table.table(@rows, row => row.id, @columns, default_sort: "place")

  <data_table.Table
    table={@table}
    label="Members' places"
    class="standings"
    empty="Nobody has entered yet."
  >
    view cell(row, field) {
      match field {
        "place" => <span class="place" class.first={row.place == 1 and row.kept > 0}>
          "{row.place}"
        </span>
        "name" => <span>
          {row.name} if row.is_me { " " <span class="badge">"you"</span> }
        </span>
        "kept" => <strong>{row.kept.with_commas()}</strong>
        else => "{@table.cell_text(row, field)}"
      }
    }
  </data_table.Table>
  if @rows.size > 10 { <data_table.Footer table={@table}/> }
  <Balance contest={contest}/>
}

view Balance(contest: Board) {
  start = contest.cards.first() else return
  earned = contest.cards.sum(card => card.points.earned)
  by_members = contest.standings.sum(standing => standing.points.kept)

  <p id="balance" class="muted">
    "Of {earned.with_commas()} points earned, members kept {by_members.with_commas()}. "
    "The other {start.points.kept.with_commas()} reached the starting recipe, which isn't ranked."
  </p>
}

pub view Leaders(names: [Text], is_open: Bool) {
  if names.is_empty() { return }
  <p class="leaders">
    <Icon name={icons.trophy}/>"{locale.list(names)} {verb(is_open, is_tie: names.size > 1)}"
  </p>
}

table verb(is_open: Bool, is_tie: Bool) -> Str {
  true  | false => "is in the lead"
  true  | true  => "share the lead"
  false | false => "won"
  false | true  => "shared the win"
}

// Reporting on a kiln load's tiles, all at once.
import calls { Seen }
import server/backend { Tx, User }
import ../share/contest { Clay, Findings, Outcome }
import ../share/glaze { Notes, Promise }
import ./access
import ./state { Report, State }

// How one tile came out. With no outcome, it goes on waiting.
pub data Mark { key number: Int, outcome: Outcome?, notes: Notes }

pub data Unloading { clay: Clay, marks: List<Mark> }

// Files each report just as `reports.file` would. Nothing is saved if this fails, so it goes on
// past a tile that's refused, in order to name them all.
export mutation unload(user: User, edit db: State, edit tx: Tx, load_id: Text, results: Unloading) {
  load = access.load(db, user, load_id)
  if results.marks.all(mark => mark.outcome is none) {
    fail calls.invalid("Choose an outcome for at least one tile.")
  }

  var problems = List<Text>()
  for mark in results.marks {
    outcome = mark.outcome else continue
    tile = load.tiles.first_where(it => it.number == mark.number) else {
      problems.push("Tile {mark.number}: It isn't on this load.")
      continue
    }

    if access.unloading_refusal(db, user, tile, tx.now) is some(reason) {
      problems.push("Tile {mark.number}: {reason}")
      continue
    }

    findings = Findings { outcome, clay: results.clay, notes: mark.notes }
    db.reports.insert((tile.challenge_id, tile.entry, user.id), Report {
      findings,
      filed_at: tx.now,
    })
  }

  if not problems.is_empty() {
    fail calls.invalid("Nothing was filed. {problems.join(" ")}")
  }
}

// `promise` is the wording that the member read, which has to be the entry's current one.
export mutation accept(
  user: User,
  edit db: State,
  load_id: Text,
  number: Int,
  promise: Seen<Promise>,
) {
  var load = access.load(db, user, load_id)
  at = load.tiles.find_where(tile => tile.number == number)
    else fail calls.not_found("Tile {number} isn't on this load.")
  current = access.entry(db, user, load.tiles[at].challenge_id, load.tiles[at].entry).promise
  promise.check_unchanged(current)
  load.tiles[at].accepted = current
  db.loads.put((user.id, load_id), load)
}

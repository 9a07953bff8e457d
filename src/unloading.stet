// Reporting on a kiln load's tiles, all at once.
import calls { Seen }
import server/backend { Tx, User }
import ../share/contest { Clay, Findings, Outcome }
import ../share/glaze { Notes, Promise }
import ../share/wording
import ./access
import ./audit
import ./kiln_load
import ./state { Report, ReportKey, State, Tile }

// How one tile came out. With no outcome, it goes on waiting. share/wording.stet explains
// `chosen_for`.
pub data Mark { key number: Int, outcome: Outcome?, notes: Notes, chosen_for: Promise? = none }

pub data Unloading { clay: Clay, marks: List<Mark> }

// Files each report just as `reports.file` would. Nothing is saved if this fails, so it goes on
// past a tile that's refused, in order to name them all.
export mutation unload(user: User, edit db: State, edit tx: Tx, load_id: Text, results: Unloading) {
  claim if succeeds {
    (old db).loads.row((user.id, load_id)) is some(it)
      and has_filed(old db, db, user, it.tiles, results.clay, results.marks, tx.now)
  }

  claim if succeeds { results.marks.any(mark => mark.outcome is not none) }

  load = access.load(db, user, load_id)
  if results.marks.all(mark => mark.outcome is none) {
    fail calls.invalid("Choose an outcome for at least one tile.")
  }

  var problems = List<Text>()
  for done, mark in results.marks {
    invariant if problems.is_empty() {
      has_filed(old db, db, user, load.tiles, results.clay, results.marks[..done], tx.now)
    }

    outcome = mark.outcome else continue
    tile = kiln_load.find_tile(load, mark.number) else {
      problems.push("Tile {mark.number}: It isn't on this load.")
      continue
    }

    if filing_refusal(db, user, tile, mark, tx.now) is some(reason) {
      problems.push("Tile {mark.number}: {reason}")
      continue
    }

    findings = Findings { outcome, clay: results.clay, notes: mark.notes }
    db.reports.insert((tile.challenge_id, tile.entry, user.id), Report {
      findings,
      filed_at: tx.now,
    })
  }

  if not problems.is_empty() {
    fail calls.invalid("Nothing was filed. {problems.join(" ")}")
  }
}

fn filing_refusal(db: State, user: User, tile: Tile, mark: Mark, now: Moment) -> Literal? {
  if access.waiting_refusal(db, user, tile, now) is some(reason) { return reason }
  current = access.entry(db, user, tile.challenge_id, tile.entry).promise
  doubt = try wording.doubt(current, tile.accepted, mark.chosen_for)
  if doubt.is_unread {
    return "Its promise has been reworded, and you haven't accepted that."
  }

  "Its promise has changed since you chose."
}

// Whether each outcome was for a tile that could be unloaded, and is now an ordinary report on that
// tile's entry, and nothing else has changed.
spec fn has_filed(
  before: State,
  after: State,
  user: User,
  tiles: [Tile],
  clay: Clay,
  marks: [Mark],
  now: Moment,
) -> Bool {
  has_each = every mark in marks {
    if mark.outcome is some(outcome) {
      any tile in tiles {
        tile.number == mark.number
          and audit.may_unload(before, user, tile, now)
          and (mark.chosen_for is none or mark.chosen_for == tile.accepted)
          and after.reports.row((tile.challenge_id, tile.entry, user.id))
            == Report { findings: Findings { outcome, clay, notes: mark.notes }, filed_at: now }
      }
    }
  }

  has_no_other = every key: ReportKey {
    identical(after.reports.row(key), before.reports.row(key)) or any mark in marks {
      mark.outcome is not none and any tile in tiles {
        tile.number == mark.number and key == (tile.challenge_id, Int(tile.entry), user.id)
      }
    }
  }

  has_each and has_no_other and identical(after, State { ..before, reports: after.reports })
}

// `promise` is the wording that the member read, which has to be the entry's current one.
export mutation accept(
  user: User,
  edit db: State,
  load_id: Text,
  number: Int,
  promise: Seen<Promise>,
) {
  load = access.load(db, user, load_id)
  tile = kiln_load.tile_on(load, number)
  current = access.entry(db, user, tile.challenge_id, tile.entry).promise
  promise.check_unchanged(current)
  db.loads.put((user.id, load_id), kiln_load.with_accepted(load, number, current))
}

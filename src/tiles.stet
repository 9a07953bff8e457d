// One kiln load in full, with how each of its tiles stands.
import server/backend { Now, User }
import ../share/glaze { Formula, Promise }
import ./access
import ./audit
import ./board { Board, Card }
import ./formulas
import ./loads { Summary }
import ./recipes
import ./state { Load, State, Tile }

// `card`, `formula` and `warnings` are as on its recipe's screen. The tile is waiting if
// `card.may_test`. If it isn't, `reasons` says why, in words for its owner.
pub data ShownTile {
  key number: Int,
  challenge_id: Text,
  challenge_title: Text,
  closes_at: Moment,
  card: Card,
  formula: Formula,
  warnings: List<Card>,
  added_as: Promise,
  accepted: Promise,
  reasons: List<Text>,
}

// The tiles are in number order. `last_number` may be that of one that has gone, and `moved_out`
// has the numbers of those that went to another load.
pub data Contents {
  summary: Summary,
  tiles: List<ShownTile>,
  last_number: Int,
  moved_out: List<Int>,
}

// A tile's line may be as long as its challenge, so each challenge is worked out just once.
export query get(user: User, db: State, now: Now, load_id: Text) -> Contents {
  claim if succeeds and db.is_valid() {
    db.loads.row((user.id, load_id)) is some(it)
      and every shown in result.tiles { is_true_to(shown, it.tiles, db) }
  }

  load = access.load(db, user, load_id)
  tiles = tiles_by_challenge(db, user, load, now).flatten().sorted_by(shown => shown.number)
  moved_out = load.vacancies.filter((_, vacancy) => vacancy is :kept_for(_)).keys()
  Contents { summary: Summary(load_id, load), tiles, last_number: load.last_number, moved_out }
}

pub fn tiles_by_challenge(db: State, user: User, load: Load, now: Moment) -> List<List<ShownTile>> {
  spec ids = audit.challenge_ids(db)
  claim if db.is_valid() { succeeds and result.size == ids.size }
  claim if succeeds {
    every i, id in ids {
      tiles_in(db, user, load, id, now) returns found and identical(result[i], found)
    }
  }

  access.challenge_ids(db, user).map(id => tiles_in(db, user, load, id, now))
}

pub fn tiles_in(db: State, user: User, load: Load, id: Str, now: Moment) -> List<ShownTile> {
  claim if db.is_valid() and db.challenges.row(id) is not none { succeeds }
  claim if succeeds and db.is_valid() {
    every shown in result { is_true_to(shown, load.tiles, db) }
  }

  tiles = load.tiles.filter(tile => tile.challenge_id == id)
  if tiles.is_empty() { return [] }
  contest = board.load(db, user, id, now)
  worked_out = formulas.work_out_all(db, id) else panic("every saved recipe has a formula")
  reported = access.own_reports(db, user, id).map(((key, _)) => key.1)
  tiles.map(
    tile => ShownTile(tile, contest, worked_out[tile.entry].formula, reported.has(tile.entry))
  )
}

// Whether a tile is shown with the entry that's saved under its number, and that entry's formula
// and withdrawn ancestors.
spec fn is_true_to(shown: ShownTile, tiles: [Tile], db: State) -> Bool {
  (id, entry) = (shown.challenge_id, shown.card.number)
  (any tile in tiles {
    tile.number == shown.number and tile.challenge_id == id and tile.entry == entry
  })
    and identical(some(shown.formula), formulas.formula_at(db, id, entry)?.formula)
    and shown.warnings.map(it => it.number) == audit.withdrawn_ancestors(db, id, entry)
}

fn ShownTile.new(tile: Tile, contest: Board, formula: Formula, is_reported: Bool) -> ShownTile {
  card = contest.cards[tile.entry]
  var reasons = List<Text>()
  if is_reported { reasons.push("You've reported on it.") }
  if card.withdrawal is some(notice) { reasons.push(notice) }
  if not contest.is_open { reasons.push("Its challenge has closed.") }
  ShownTile {
    number: tile.number,
    challenge_id: tile.challenge_id,
    challenge_title: contest.terms.title,
    closes_at: contest.terms.closes_at,
    card,
    formula,
    warnings: recipes.withdrawn_ancestors(contest.cards, tile.entry),
    added_as: tile.added_as,
    accepted: tile.accepted,
    reasons,
  }
}

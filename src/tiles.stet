// One kiln load in full, with how each of its tiles stands.
import server/backend { Now, User }
import ../share/glaze { Formula, Promise }
import ./access
import ./board { Board, Card }
import ./formulas
import ./loads { Summary }
import ./recipes
import ./state { Load, State, Tile }

// A tile as it's shown. `card`, `formula` and `warnings` are as on its recipe's screen. `reasons`
// says why it isn't waiting, and is empty if it is.
pub data Sample {
  key number: Int,
  challenge_id: Text,
  challenge_title: Text,
  closes_at: Moment,
  card: Card,
  formula: Formula,
  warnings: List<Card>,
  added_as: Promise,
  accepted: Promise,
  reasons: List<Text>,
}

// The tiles are in number order. `last_number` may be that of one that has been removed.
pub data Contents { summary: Summary, tiles: List<Sample>, last_number: Int }

// A tile's line may be as long as its challenge, so each challenge is worked out just once.
export query get(user: User, db: State, now: Now, load_id: Text) -> Contents {
  load = access.load(db, user, load_id)
  tiles = access.challenge_ids(db, user)
    .map(id => samples_in(db, user, load, id, now))
    .flatten()
    .sorted_by(sample => sample.number)
  Contents { summary: Summary(load_id, load), tiles, last_number: load.last_number }
}

pub fn samples_in(db: State, user: User, load: Load, id: Str, now: Moment) -> List<Sample> {
  tiles = load.tiles.filter(tile => tile.challenge_id == id)
  if tiles.is_empty() { return [] }
  contest = board.load(db, user, id, now)
  worked_out = formulas.work_out_all(db, id) else panic("every saved recipe has a formula")
  reported = access.own_reports(db, user, id).map(((key, _)) => key.1)
  tiles.map(tile => Sample(tile, contest, worked_out[tile.entry].formula, reported.has(tile.entry)))
}

fn Sample.new(tile: Tile, contest: Board, formula: Formula, is_reported: Bool) -> Sample {
  card = contest.cards[tile.entry]
  var reasons = List<Text>()
  if is_reported { reasons.push("You've reported on it.") }
  if card.withdrawal is some(notice) { reasons.push(notice) }
  if not contest.is_open { reasons.push("Its challenge has closed.") }
  Sample {
    number: tile.number,
    challenge_id: tile.challenge_id,
    challenge_title: contest.terms.title,
    closes_at: contest.terms.closes_at,
    card,
    formula,
    warnings: recipes.withdrawn_ancestors(contest.cards, tile.entry),
    added_as: tile.added_as,
    accepted: tile.accepted,
    reasons,
  }
}

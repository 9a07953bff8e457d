// Putting tiles on a kiln load, and taking them off.
import calls { Seen }
import server/backend { Now, Tx, User }
import ../share/glaze { Formula, Promise, cone_text }
import ../share/kiln { max_tiles }
import ./access { Whereabouts }
import ./audit
import ./board { Card }
import ./entries
import ./formulas
import ./loads { Summary }
import ./state { Load, State, Tile }

// Returns the tile's number. `promise` is the one that the member read.
export mutation add(
  user: User,
  edit db: State,
  edit tx: Tx,
  load_id: Text,
  id: Text,
  number: Size,
  promise: Seen<Promise>,
) -> Int {
  // Only an entry that fits is added.
  claim if succeeds {
    audit.may_test(old db, user, id, number, tx.now)
      and not audit.has_entry(audit.loads_of(old db, user), id, number)
  }

  claim if succeeds {
    db.loads.row((user.id, load_id)) is some(it)
      and formulas.formula_at(old db, id, number) is some(recipe)
      and recipe.formula.cone == it.cone
      and recipe.formula.atmosphere == it.atmosphere
  }

  // It gets the next number, after the other tiles, with the promise that the member read.
  claim if succeeds {
    (old db).loads.row((user.id, load_id)) is some(was)
      and db.loads.row((user.id, load_id)) is some(it)
      and result == was.last_number + 1
      and it.tiles
        == was.tiles + [
          Tile {
            number: result,
            challenge_id: id,
            entry: number,
            added_as: promise.value,
            accepted: promise.value,
          },
        ]
  }

  load = access.load(db, user, load_id)
  access.permit(access.loading_refusal(db, user, id, number, tx.now))
  if refusal_by(load, entries.formula_of(db, user, id, number).formula) is some(reason) {
    fail calls.invalid(reason)
  }

  current = access.entry(db, user, id, number).promise
  promise.check_unchanged(current)
  next = load.last_number + 1
  tile = Tile {
    number: next,
    challenge_id: id,
    entry: number,
    added_as: current,
    accepted: current,
  }

  // allow(slow-guard): a load has at most 40 tiles
  db.loads.put((user.id, load_id), Load { ..load, tiles: load.tiles + [tile], last_number: next })
  next
}

fn refusal_by(load: Load, formula: Formula) -> Text? {
  if misfit(load, formula) is some(reason) { return reason }
  if load.tiles.size < max_tiles { return none }
  "A load holds {max_tiles} tiles. Remove one to make room."
}

fn misfit(load: Load, formula: Formula) -> Text? {
  if formula.cone != load.cone {
    return "This entry is for cone {cone_text(formula.cone)}, and the load is for cone {cone_text(load.cone)}."
  }

  if formula.atmosphere != load.atmosphere {
    return "This entry is for {formula.atmosphere.name}, and the load is for {load.atmosphere.name}."
  }

  none
}

// A number never means another entry, so an old screen can't remove the wrong one.
export mutation remove(user: User, edit db: State, load_id: Text, number: Int) {
  // It leaves no vacancy, so no tile can ever be moved in with its number.
  claim if succeeds {
    db.loads.row((user.id, load_id)) is some(it)
      and number <= it.last_number
      and it.tiles.all(tile => tile.number != number)
      and not it.vacancies.has(number)
  }

  var load = access.load(db, user, load_id)
  at = load.tiles.find_where(tile => tile.number == number)
    else fail calls.not_found("Tile {number} isn't on this load.")
  load.tiles.remove(at)
  db.loads.put((user.id, load_id), load)
}

// Which of a challenge's entries are on the user's loads.
export query places(user: User, db: State, id: Text) -> List<Whereabouts> {
  access.whereabouts(db, user, id)
}

// One of the user's loads, and why it won't take an entry, if it won't.
pub data Offer { load: Summary, refusal: Text? }

// An entry is on one of the user's loads, or can be offered to each, or can't be reported on.
pub type Options = on_load(Whereabouts) | offers(List<Offer>) | unfit

export query options(user: User, db: State, now: Now, id: Text, number: Size) -> Options {
  if access.whereabouts(db, user, id).first_where(it => it.entry == number) is some(loaded) {
    return :on_load(loaded)
  }

  if access.loading_refusal(db, user, id, number, now) is not none { return :unfit }
  own = access.loads(db, user)
  if own.is_empty() { return :offers([]) }
  formula = entries.formula_of(db, user, id, number).formula
  :offers(own.map(((key, load)) => Offer {
    load: Summary(key.1, load),
    refusal: refusal_by(load, formula),
  }))
}

// An entry that fits a load.
pub data Candidate {
  challenge_id: Text,
  challenge_title: Text,
  closes_at: Moment,
  entered_at: Moment,
  card: Card,
}

export query what_fits(user: User, db: State, now: Now, load_id: Text) -> List<Candidate> {
  load = access.load(db, user, load_id)
  candidates_by_challenge(db, user, load, now)
    .reversed()
    .flatten()
    .sorted_by(it => (it.card.firings, it.closes_at.ms(), it.entered_at.ms()))
}

pub fn candidates_by_challenge(
  db: State,
  user: User,
  load: Load,
  now: Moment,
) -> List<List<Candidate>> {
  spec ids = audit.challenge_ids(db)
  claim if db.is_valid() { succeeds and result.size == ids.size }
  claim if succeeds {
    every i, id in ids {
      candidates_in(db, user, load, id, now) returns found and identical(result[i], found)
    }
  }

  access.challenge_ids(db, user).map(id => candidates_in(db, user, load, id, now))
}

pub fn candidates_in(db: State, user: User, load: Load, id: Str, now: Moment) -> List<Candidate> {
  claim if db.is_valid() and db.challenges.row(id) is not none { succeeds }

  if not access.challenge(db, user, id).is_open(now) { return [] }
  contest = board.load(db, user, id, now)
  recipes = formulas.work_out_all(db, id) else panic("every saved recipe has a formula")
  saved = access.entries(db, user, id)
  loaded = access.whereabouts(db, user, id).map(it => it.entry)
  contest.cards
    .filter(card => card.may_test and not loaded.has(card.number))
    .filter(card => misfit(load, recipes[card.number].formula) is none)
    .map(card => Candidate {
      challenge_id: id,
      challenge_title: contest.terms.title,
      closes_at: contest.terms.closes_at,
      entered_at: saved[card.number - 1].entered_at,
      card,
    })
}

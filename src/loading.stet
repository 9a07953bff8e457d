// Putting tiles on a kiln load, and taking them off. kiln_load.stet says how they're numbered.
import calls { Seen }
import server/backend { Now, Tx, User }
import ../share/glaze { Formula, Promise }
import ./access { Whereabouts }
import ./audit
import ./board { Card }
import ./entries
import ./formulas
import ./kiln_load
import ./loads { Summary }
import ./state { Load, State, Tile }

// Returns the tile's number. `promise` is the one that the member read.
export mutation add(
  user: User,
  edit db: State,
  edit tx: Tx,
  load_id: Text,
  id: Text,
  number: Size,
  promise: Seen<Promise>,
) -> Int {
  // Only an entry that fits is added.
  claim if succeeds {
    audit.may_test(old db, user, id, number, tx.now)
      and not audit.has_entry(audit.loads_of(old db, user), id, number)
  }

  claim if succeeds {
    db.loads.row((user.id, load_id)) is some(it)
      and formulas.formula_at(old db, id, number) is some(recipe)
      and recipe.formula.cone == it.cone
      and recipe.formula.atmosphere == it.atmosphere
  }

  // It gets the next number, after the other tiles, with the promise that the member read.
  claim if succeeds {
    (old db).loads.row((user.id, load_id)) is some(was)
      and db.loads.row((user.id, load_id)) is some(it)
      and result == was.last_number + 1
      and it.tiles
        == was.tiles + [
          Tile {
            number: result,
            challenge_id: id,
            entry: number,
            added_as: promise.value,
            accepted: promise.value,
          },
        ]
  }

  load = access.load(db, user, load_id)
  access.permit(access.loading_refusal(db, user, id, number, tx.now))
  Formula { cone, atmosphere, .. } = entries.formula_of(db, user, id, number).formula
  if kiln_load.adding_refusal(load, cone, atmosphere) is some(reason) { fail calls.invalid(reason) }
  current = access.entry(db, user, id, number).promise
  promise.check_unchanged(current)
  added = kiln_load.with_added(load, id, number, current)
  tile_number = added.last_number
  db.loads.put((user.id, load_id), added)
  tile_number
}

// A number never means another entry, so an old screen can't remove the wrong one.
export mutation remove(user: User, edit db: State, load_id: Text, number: Int) {
  // It leaves no vacancy, so no tile can ever be moved in with its number.
  claim if succeeds {
    db.loads.row((user.id, load_id)) is some(it)
      and number <= it.last_number
      and it.tiles.all(tile => tile.number != number)
      and not it.vacancies.has(number)
  }

  load = access.load(db, user, load_id)
  db.loads.put((user.id, load_id), kiln_load.with_removed(load, number))
}

// Which of a challenge's entries are on the user's loads.
export query places(user: User, db: State, id: Text) -> List<Whereabouts> {
  access.whereabouts(db, user, id)
}

// One of the user's loads, and why it won't take an entry, if it won't.
pub data Offer { load: Summary, refusal: Text? }

// An entry is on one of the user's loads, or can be offered to each, or can't be reported on.
pub type Options = on_load(Whereabouts) | offers(List<Offer>) | unfit

export query options(user: User, db: State, now: Now, id: Text, number: Size) -> Options {
  if access.whereabouts(db, user, id).first_where(it => it.entry == number) is some(loaded) {
    return :on_load(loaded)
  }

  if access.loading_refusal(db, user, id, number, now) is not none { return :unfit }
  own = access.loads(db, user)
  if own.is_empty() { return :offers([]) }
  Formula { cone, atmosphere, .. } = entries.formula_of(db, user, id, number).formula
  :offers(own.map(((key, load)) => Offer {
    load: Summary(key.1, load),
    refusal: kiln_load.adding_refusal(load, cone, atmosphere),
  }))
}

// An entry that fits a load.
pub data Candidate {
  challenge_id: Text,
  challenge_title: Text,
  closes_at: Moment,
  entered_at: Moment,
  card: Card,
}

export query what_fits(user: User, db: State, now: Now, load_id: Text) -> List<Candidate> {
  load = access.load(db, user, load_id)
  candidates_by_challenge(db, user, load, now)
    .reversed()
    .flatten()
    .sorted_by(it => (it.card.firings, it.closes_at.ms(), it.entered_at.ms()))
}

pub fn candidates_by_challenge(
  db: State,
  user: User,
  load: Load,
  now: Moment,
) -> List<List<Candidate>> {
  spec ids = audit.challenge_ids(db)
  claim if db.is_valid() { succeeds and result.size == ids.size }
  claim if succeeds {
    every i, id in ids {
      candidates_in(db, user, load, id, now) returns found and identical(result[i], found)
    }
  }

  access.challenge_ids(db, user).map(id => candidates_in(db, user, load, id, now))
}

pub fn candidates_in(db: State, user: User, load: Load, id: Str, now: Moment) -> List<Candidate> {
  claim if db.is_valid() and db.challenges.row(id) is not none { succeeds }

  if not access.challenge(db, user, id).is_open(now) { return [] }
  contest = board.load(db, user, id, now)
  recipes = formulas.work_out_all(db, id) else panic("every saved recipe has a formula")
  saved = access.entries(db, user, id)
  loaded = access.whereabouts(db, user, id).map(it => it.entry)
  contest.cards
    .filter(card => card.may_test and not loaded.has(card.number))
    .filter(card => {
      formula = recipes[card.number].formula
      kiln_load.has_firing(load, formula.cone, formula.atmosphere)
    })
    .map(card => Candidate {
      challenge_id: id,
      challenge_title: contest.terms.title,
      closes_at: contest.terms.closes_at,
      entered_at: saved[card.number - 1].entered_at,
      card,
    })
}

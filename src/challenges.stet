// Hosting a challenge, and managing it afterwards.
import calls { Edit, Seen }
import server/backend { Now, Tx, User }
import ../share/contest { Award, Terms }
import ../share/glaze { Formula, Promise }
import ../share/repeats { all_read_apart, repeat_in_new_recipe, repeat_in_saved_recipe }
import ./access
import ./limits
import ./state { Challenge, State }

pub data NewChallenge { terms: Terms, award: Award, promise: Promise, formula: Formula }

// Returns the challenge's id.
export mutation host(user: User, edit db: State, edit tx: Tx, challenge: NewChallenge) -> Text {
  // What's saved is what was posted, and it lists no material twice.
  claim if succeeds {
    db.challenges.row(result) is some(saved)
      and saved.terms == challenge.terms
      and saved.award == challenge.award
      and saved.promise == challenge.promise
      and saved.formula == challenge.formula
      and all_read_apart(saved.formula.ingredients)
  }

  limits.check_hosting(db, user, tx.now)
  NewChallenge { terms, award, promise, formula } = challenge
  check_deadline(terms, tx.now)
  lines = formula.ingredients
  if (repeat_in_saved_recipe(lines) else repeat_in_new_recipe(lines)) is some(material) {
    fail calls.invalid("{material} is listed twice. Put its whole amount on one line.")
  }

  id = tx.new_id()
  db.challenges.insert(id, Challenge {
    host_id: user.id,
    terms,
    award,
    promise,
    formula,
    hosted_at: tx.now,
  })

  id
}

pub data Settings { terms: Terms, is_open: Bool, has_entries: Bool, judging_would_bar: Bool }

export query settings(user: User, db: State, now: Now, id: Text) -> Settings {
  challenge = access.challenge_to_judge(db, user, id)
  Settings {
    terms: challenge.terms,
    is_open: challenge.is_open(now),
    has_entries: db.entries.count_under(id) > 0,
    judging_would_bar: access.judging_would_bar(db, user, id, now),
  }
}

export mutation change_terms(
  user: User,
  edit db: State,
  edit tx: Tx,
  id: Text,
  terms: Edit<Terms>,
) -> Terms {
  var challenge = access.challenge_to_change(db, user, id, tx.now)
  new_terms = terms.over(challenge.terms)
  check_deadline(new_terms, tx.now)
  if new_terms != challenge.terms { db.bars.put((id, user.id), ()) }
  challenge.terms = new_terms
  db.challenges.put(id, challenge)
  challenge.terms
}

export mutation close(user: User, edit db: State, edit tx: Tx, id: Text, terms: Seen<Terms>) {
  var challenge = access.challenge_to_change(db, user, id, tx.now)
  terms.check_unchanged(challenge.terms)
  db.bars.put((id, user.id), ())
  challenge.terms.closes_at = tx.now
  db.challenges.put(id, challenge)
}

export mutation delete(user: User, edit db: State, id: Text, terms: Seen<Terms>) {
  terms.check_unchanged(access.challenge_to_judge(db, user, id).terms)
  if db.entries.count_under(id) > 0 {
    fail calls.invalid("Someone has entered this challenge, so it can't be deleted.")
  }

  db.challenges.remove(id)
  _ = db.bars.remove_range(:under(id))
}

fn check_deadline(terms: Terms, now: Moment) {
  if terms.closes_at <= now { fail calls.invalid("That deadline has already passed.") }
}

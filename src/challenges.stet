// Hosting a challenge.
import calls
import server/backend { Tx, User }
import ../share/contest { Award, Terms }
import ../share/glaze { Formula, Promise }
import ./state { Challenge, State }

pub data NewChallenge { terms: Terms, award: Award, promise: Promise, formula: Formula }

// Returns the challenge's id.
export mutation host(user: User, edit db: State, edit tx: Tx, challenge: NewChallenge) -> Text {
  NewChallenge { terms, award, promise, formula } = challenge
  check_deadline(terms, tx.now)
  if formula.repeated_material() is some(material) {
    fail calls.invalid("{material} is listed twice. Put its whole amount on one line.")
  }

  id = tx.new_id()
  db.challenges.insert(id, Challenge { host_id: user.id, terms, award, promise, formula })
  id
}

fn check_deadline(terms: Terms, now: Moment) {
  if terms.closes_at <= now { fail calls.invalid("That deadline has already passed.") }
}

// The list of challenges.
import server/backend { Now, User }
import ../share/contest { Terms }
import ../share/glaze { Promise }
import ./access
import ./account
import ./state { State }

pub data Listing {
  key id: Text,
  terms: Terms,
  is_open: Bool,
  host: Text,
  firing: Text,
  start: Promise,
}

export query list(user: User, db: State, now: Now) -> List<Listing> {
  access.challenges(db, user).map(((id, challenge)) => Listing {
    id,
    terms: challenge.terms,
    is_open: challenge.is_open(now),
    host: account.name_of(db, challenge.host_id),
    firing: challenge.formula.firing_text(),
    start: challenge.promise,
  })
}

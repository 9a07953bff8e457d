// The list of challenges, and how the user is doing in each.
import server/backend { Now, User }
import ../share/contest { Terms }
import ../share/glaze { Promise }
import ./access
import ./audit
import ./board { Board, Standing }
import ./state { State }

// `tiles` has the promises to draw swatches of: the starting recipe's, and then the best entries'.
pub data Listing {
  key id: Text,
  terms: Terms,
  is_open: Bool,
  host: Text,
  firing: Text,
  tiles: List<Promise>,
  entries: Int,
  firings: Int,
  leaders: List<Text>,
  my_standing: Standing?,
}

const max_swatches = 6

export query list(user: User, db: State, now: Now) -> List<Listing> {
  spec ids = audit.challenge_ids(db)

  // Every challenge is listed, for any member.
  claim if db.is_valid() { succeeds and result.size == ids.size }
  claim if succeeds {
    every i, id in ids {
      listing_of(db, user, id, now) returns listing and identical(result[i], listing)
    }
  }

  access.challenge_ids(db, user).map(id => listing_of(db, user, id, now))
}

pub fn listing_of(db: State, user: User, id: Str, now: Moment) -> Listing {
  claim if db.is_valid() and db.challenges.row(id) is not none { succeeds and result.id == id }

  Board { terms, is_open, host, firing, cards, standings, leaders, .. } =
    board.load(db, user, id, now)
  var best = cards.sorted_by(card => (card.number > 0, -card.points.kept))
  best.truncate(max_swatches)
  Listing {
    id,
    terms,
    is_open,
    host,
    firing,
    tiles: best.map(card => card.promise),
    entries: cards.size - 1,
    firings: cards.sum(card => card.firings),
    leaders,
    my_standing: standings.first_where(standing => standing.is_me),
  }
}

// A member's own recipes and reports, across all the challenges.
import server/backend { Now, User }
import ./access
import ./audit
import ./board { Card }
import ./reports { ShownReport }
import ./state { State }

pub data Tested { card: Card, firing: ShownReport }

// What the member has done in one challenge.
pub data Shelf { key id: Text, title: Text, recipes: List<Card>, tested: List<Tested> }

export query mine(user: User, db: State, now: Now) -> List<Shelf> {
  all_shelves(db, user, now)
    .filter(shelf => not (shelf.recipes.is_empty() and shelf.tested.is_empty()))
}

pub fn all_shelves(db: State, user: User, now: Moment) -> List<Shelf> {
  spec ids = audit.challenge_ids(db)
  claim if db.is_valid() { succeeds and result.size == ids.size }
  claim if succeeds {
    every i, id in ids {
      shelf_of(db, user, id, now) returns shelf and identical(result[i], shelf)
    }
  }

  access.challenge_ids(db, user).map(id => shelf_of(db, user, id, now))
}

pub fn shelf_of(db: State, user: User, id: Str, now: Moment) -> Shelf {
  claim if db.is_valid() and db.challenges.row(id) is not none { succeeds }

  contest = board.load(db, user, id, now)
  recipes = contest.cards.filter(card => card.is_mine)
  own = reports.newest_first(db, user, access.own_reports(db, user, id), now)
  tested = own.map(report => Tested { card: contest.cards[report.number], firing: report })
  Shelf { id, title: contest.terms.title, recipes, tested }
}

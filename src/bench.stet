// A member's own recipes and firings, across all the challenges.
import server/backend { Now, User }
import ./access
import ./board { Card }
import ./reports { Firing }
import ./state { State }

pub data Tested { card: Card, firing: Firing }

// What the member has done in one challenge.
pub data Shelf { key id: Text, title: Text, recipes: List<Card>, tested: List<Tested> }

export query mine(user: User, db: State, now: Now) -> List<Shelf> {
  var shelves = List<Shelf>()
  for id in access.challenge_ids(db, user) {
    contest = board.load(db, user, id, now)
    recipes = contest.cards.filter(card => card.is_mine)
    firings = reports.newest_first(db, user, access.own_reports(db, user, id), now)
    if recipes.is_empty() and firings.is_empty() { continue }
    tested = firings.map(firing => Tested { card: contest.cards[firing.number], firing })
    shelves.push(Shelf { id, title: contest.terms.title, recipes, tested })
  }

  shelves
}

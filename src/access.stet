// Who may see and do what. Queries and mutations get their rows from these functions, and don't
// test the user themselves.
import server/backend { User }
import ./state { Challenge, State }

// ## Challenges
// Every member may see every challenge. Only someone who is signed in has a `User`.

// These are the newest first, each with its id.
pub fn challenges(db: State, _: User) -> List<(Text, Challenge)> {
  db.challenges.all().reversed().to_list()
}

// Who may see and do what. Queries and mutations get their rows from these functions, and don't
// test the user themselves.
import calls
import server/backend { User }
import ./state { Challenge, Entry, State }

const closed = "This challenge has closed."

// Each function whose name ends in `refusal` returns why a user may not do something, or none if
// they may. A mutation passes that to this. A query sends it to the page, which so offers only what
// the server would allow.
pub fn permit(refusal: Str?) {
  if refusal is some(reason) { fail calls.forbidden(reason) }
}

// ## Challenges
// Every member may see every challenge. Only someone who is signed in has a `User`.

// These are the newest first, each with its id.
pub fn challenges(db: State, _: User) -> List<(Text, Challenge)> {
  db.challenges.all().reversed().to_list()
}

pub fn challenge(db: State, _: User, id: Str) -> Challenge {
  db.challenges.get(id)
    else fail calls.not_found("There's no such challenge. It may have been deleted.")
}

// ## Entries

pub fn entry(db: State, _: User, id: Str, number: Size) -> Entry {
  db.entries.get((id, number)) else fail calls.not_found("There's no such entry in this challenge.")
}

pub fn remix_refusal(db: State, user: User, id: Str, parent: Size, now: Moment) -> Literal? {
  contest = challenge(db, user, id)
  if parent > 0 { _ = entry(db, user, id, parent) }
  if not contest.is_open(now) { return closed }
  if contest.host_id == user.id {
    return "You're hosting this challenge, so you can't enter it."
  }

  none
}

// The daily limits, which stop one member from filling everyone's front page.
import calls
import settings
import server/backend { User }
import ../share/contest
import ./audit
import ./state { Limit, Limits, State }

const day = 24h

pub fn from_settings() -> Limits {
  usual = Limits {}
  Limits {
    entries: settings.int("DAILY_ENTRIES", 1) else usual.entries,
    challenges: settings.int("DAILY_CHALLENGES", 1) else usual.challenges,
  }
}

pub fn check_entering(db: State, user: User, now: Moment) {
  claim succeeds == (audit.entries_of_the_day(db, user.id, now) < db.limits.entries)

  theirs = db.entries.all_with_key(it => it.member, user.id).to_list()
  proof same_members_sorted(
    theirs,
    db.entries.entries().filter(((_, entry)) => entry.author_id == user.id),
    (a, b) => a.0 < b.0,
  )

  limit = db.limits.entries
  if next_chance(theirs.map(row => row.1.entered_at), limit, now) is some(free_at) {
    fail refusal("make {limit.with_noun("entry", "entries")}", free_at)
  }
}

pub fn check_hosting(db: State, user: User, now: Moment) {
  claim succeeds == (audit.challenges_of_the_day(db, user.id, now) < db.limits.challenges)

  theirs = db.challenges.all_with_key(it => it.host, user.id).to_list()
  prove every (id, challenge) in db.challenges.entries() {
    if challenge.host_id == user.id {
      db.challenges.rows_with(it => it.host, user.id).get(id) is not none
    }
  }

  prove every (id, challenge) in db.challenges.entries() {
    if challenge.host_id == user.id {
      any row in theirs { row.0 == id }
    }
  }

  prove every row in theirs { row.1.host_id == user.id }
  prove every row in theirs {
    any other in db.challenges.entries() { identical(row, other) }
  }

  proof same_members_sorted(
    theirs,
    db.challenges.entries().filter(((_, challenge)) => challenge.host_id == user.id),
    (a, b) => a.0 < b.0,
  )

  made = theirs.filter_map(row => row.1.hosted_at)
  prove every n in 0..=theirs.size {
    theirs[..n].filter_map(row => row.1.hosted_at).count(at => now - day < at)
      == theirs[..n].count(((_, challenge)) => challenge.hosted_at is some(at) and now - 24h < at)
  }

  prove identical(
    theirs,
    db.challenges.entries().filter(((_, challenge)) => challenge.host_id == user.id),
  )
  prove made.count(at => now - day < at)
    == theirs.count(((_, challenge)) => challenge.hosted_at is some(at) and now - 24h < at)
  prove made.count(at => now - day < at) == audit.challenges_of_the_day(db, user.id, now)
  limit = db.limits.challenges
  if next_chance(made, limit, now) is some(free_at) {
    fail refusal("host {limit.with_noun("challenge", "challenges")}", free_at)
  }
}

// Returns when there will be room for one more, or none if there is now. More than `limit` may
// count, if it has been lowered.
fn next_chance(made: [Moment], limit: Limit, now: Moment) -> Moment? {
  claim (result is none) == (made.count(at => now - day < at) < limit)

  counted = made.filter(at => now - day < at).sorted()
  if counted.size < limit { return none }
  counted[counted.size - limit] + day
}

fn refusal(allowance: Str, free_at: Moment) -> calls.CallError {
  calls.forbidden("You can {allowance} in 24 hours. Try again at {free_at}.")
    .with_code(contest.limit_code)
}

// The daily limits, which stop one member from filling everyone's front page.
import calls
import settings
import server/backend { User }
import ../share/contest
import ./audit
import ./state { Limit, Limits, State }

const day = 24h

pub fn from_settings() -> Limits {
  usual = Limits {}
  Limits {
    entries: settings.int("DAILY_ENTRIES", 1) else usual.entries,
    challenges: settings.int("DAILY_CHALLENGES", 1) else usual.challenges,
  }
}

pub fn check_entering(db: State, user: User, now: Moment) {
  claim succeeds == (audit.count_in_a_day(audit.entry_times(db, user.id), now) < db.limits.entries)

  limit = db.limits.entries
  if next_chance(entry_times(db, user.id), limit, now) is some(free_at) {
    fail refusal("make {limit.with_noun("entry", "entries")}", free_at)
  }
}

pub fn check_hosting(db: State, user: User, now: Moment) {
  claim succeeds
    == (audit.count_in_a_day(audit.hosting_times(db, user.id), now) < db.limits.challenges)

  limit = db.limits.challenges
  if next_chance(hosting_times(db, user.id), limit, now) is some(free_at) {
    fail refusal("host {limit.with_noun("challenge", "challenges")}", free_at)
  }
}

// Returns when there will be room for one more, or none if there is now. More than `limit` may
// count, if it has been lowered.
fn next_chance(made: [Moment], limit: Limit, now: Moment) -> Moment? {
  claim (result is none) == (audit.count_in_a_day(made, now) < limit)

  counted = made.filter(at => now - day < at).sorted()
  if counted.size < limit { return none }
  counted[counted.size - limit] + day
}

fn refusal(allowance: Str, free_at: Moment) -> calls.CallError {
  calls.forbidden("You can {allowance} in 24 hours. Try again at {free_at}.")
    .with_code(contest.limit_code)
}

pub fn entry_times(db: State, user_id: Str) -> List<Moment> {
  claim identical(result, audit.entry_times(db, user_id))

  theirs = db.entries.all_with_key(it => it.member, user_id).to_list()
  proof same_members_sorted(
    theirs,
    db.entries.entries().filter(((_, entry)) => entry.author_id == user_id),
    (a, b) => a.0 < b.0,
  )

  theirs.map(row => row.1.entered_at)
}

pub fn hosting_times(db: State, user_id: Str) -> List<Moment> {
  claim identical(result, audit.hosting_times(db, user_id))

  theirs = db.challenges.all_with_key(it => it.host, user_id).to_list()

  prove every (id, challenge) in db.challenges.entries() {
    if challenge.host_id == user_id {
      any row in theirs { row.0 == id }
    }
  }

  prove every row in theirs { row.1.host_id == user_id }
  prove every row in theirs {
    any other in db.challenges.entries() { identical(row, other) }
  }

  proof same_members_sorted(
    theirs,
    db.challenges.entries().filter(((_, challenge)) => challenge.host_id == user_id),
    (a, b) => a.0 < b.0,
  )

  theirs.filter_map(row => row.1.hosted_at)
}

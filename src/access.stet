// Who may see and do what. Queries and mutations get their rows from these functions, and don't
// test the user themselves.
import calls
import server/backend { User }
import ../share/contest { Findings }
import ../share/glaze { Promise }
import ./audit
import ./roles { Role }
import ./state { Challenge, Entry, Load, LoadKey, Photo, Report, ReportKey, State, Tile }

const closed = "This challenge has closed."
const only_judges = "Only the host, or staff who haven't entered this challenge, can do that."
const only_author_or_judge = "Only its author or a judge can withdraw an entry."

// Each function whose name ends in `refusal` returns why a user may not do something, or none if
// they may. A mutation passes that to this. A query sends it to the page, which so offers only what
// the server would allow.
pub fn permit(refusal: Str?) {
  if refusal is some(reason) { fail calls.forbidden(reason) }
}

// ## Challenges
// Every member may see every challenge. Only someone who is signed in has a `User`.

// The newest comes first.
pub fn challenge_ids(db: State, _: User) -> List<Text> {
  claim result == audit.challenge_ids(db)
  claim every id in result { db.challenges.row(id) is not none }

  db.challenges.all().keys().reversed()
}

pub fn challenge(db: State, _: User, id: Str) -> Challenge {
  db.challenges.get(id)
    else fail calls.not_found("There's no such challenge. It may have been deleted.")
}

fn is_host(db: State, user: User, id: Str) -> Bool { db.challenges.get(id)?.host_id == user.id }

// Nobody judges a challenge that they're competing in.
pub fn is_judge(db: State, user: User, id: Str) -> Bool {
  if is_host(db, user, id) { return true }
  user.role >= Role.staff.rank() and db.entries.count_by(it => it.author, (user.id, id)) == 0
}

pub fn challenge_to_judge(db: State, user: User, id: Str) -> Challenge {
  contest = challenge(db, user, id)
  if not is_judge(db, user, id) { fail calls.forbidden(only_judges) }
  contest
}

pub fn challenge_to_change(db: State, user: User, id: Str, now: Moment) -> Challenge {
  contest = challenge_to_judge(db, user, id)
  if not contest.is_open(now) { fail calls.forbidden(closed) }
  contest
}

// ## Recipes

// These are in order, from number 1.
pub fn entries(db: State, _: User, id: Str) -> List<Entry> {
  claim identical(result, db.entries.entries().filter(((key, _)) => key.0 == id).map(row => row.1))
  claim if db.has_no_gaps() {
    every i, it in result { identical(db.entries.row((id, i + 1)), some(it)) }
  }

  claim if db.has_no_gaps() {
    every number: Int {
      if db.entries.row((id, number)) is not none { 1 <= number <= result.size }
    }
  }

  rows = db.entries.all().under(id).to_list()
  proof same_members_sorted(
    rows,
    db.entries.entries().filter(((key, _)) => key.0 == id),
    (a, b) => a.0 < b.0,
  )

  // The numbers go up, and none is skipped, so each is one more than its position.
  prove every j in 0..rows.size {
    every i in 0..j { rows[i].0.1 < rows[j].0.1 }
  }

  prove if db.has_no_gaps() {
    every i in 0..rows.size { rows[i].0.1 == i + 1 }
  } by {
    prove every i in 0..rows.size { rows[i].0.1 == i + 1 }
  }

  rows.map(row => row.1)
}

pub fn entry(db: State, _: User, id: Str, number: Size) -> Entry {
  db.entries.get((id, number)) else fail calls.not_found("There's no such entry in this challenge.")
}

// What the starting recipe has in common with an entry, though it's saved in its challenge's row.
pub data Posted { promise: Promise, is_own_entry: Bool, is_withdrawn: Bool }

// The starting recipe is number 0.
pub fn recipe(db: State, user: User, id: Str, number: Size) -> Posted {
  if number == 0 {
    Challenge { promise, withdrawal, .. } = challenge(db, user, id)
    return Posted { promise, is_own_entry: false, is_withdrawn: withdrawal is not none }
  }

  Entry { author_id, promise, withdrawal, .. } = entry(db, user, id, number)
  Posted { promise, is_own_entry: author_id == user.id, is_withdrawn: withdrawal is not none }
}

table says_withdrawn(number: Size) -> Literal {
  0    => "The starting recipe has been withdrawn."
  else => "This entry has been withdrawn."
}

pub fn remix_refusal(db: State, user: User, id: Str, parent: Size, now: Moment) -> Literal? {
  _ = challenge(db, user, id)  // If both are missing, it's the challenge that's named.
  if recipe(db, user, id, parent).is_withdrawn { return says_withdrawn(parent) }
  entrant_refusal(db, user, id, now)
}

// Why the user can't remix any of a challenge's recipes.
fn entrant_refusal(db: State, user: User, id: Str, now: Moment) -> Literal? {
  contest = challenge(db, user, id)
  if not contest.is_open(now) { return closed }
  if contest.host_id == user.id {
    return "You're hosting this challenge, so you can't enter it."
  }

  bar_refusal(db, user, id)
}

// A host is barred by judging too, but could never have entered, and so isn't told.
pub fn bar_refusal(db: State, user: User, id: Str) -> Literal? {
  if is_host(db, user, id) or not db.bars.has((id, user.id)) { return none }
  "You've acted as a judge in this challenge, so you can't enter it."
}

// Whether the user could still enter, and would give that up by acting as a judge.
pub fn judging_would_bar(db: State, user: User, id: Str, now: Moment) -> Bool {
  is_judge(db, user, id) and entrant_refusal(db, user, id, now) is none
}

pub fn reword_refusal(db: State, user: User, id: Str, number: Size, now: Moment) -> Literal? {
  saved = entry(db, user, id, number)
  if saved.author_id != user.id { return "Only its author can reword an entry." }
  if not challenge(db, user, id).is_open(now) { return closed }
  if saved.withdrawal is not none { return says_withdrawn(number) }
  if db.reports.count_under((id, number)) > 0 {
    return "Someone has reported on this entry, so its promise has to stand."
  }

  none
}

// This is allowed after the deadline too, as a warning about a recipe that turns out to be unsafe.
pub fn withdraw_refusal(db: State, user: User, id: Str, number: Size) -> Literal? {
  posted = recipe(db, user, id, number)
  if not posted.is_own_entry and not is_judge(db, user, id) {
    return if number == 0 { only_judges } else { only_author_or_judge }
  }

  if posted.is_withdrawn { return says_withdrawn(number) }
  none
}

// ## Reports

pub fn counted_reports(db: State, _: User, id: Str) -> List<(ReportKey, Report)> {
  claim identical(result, audit.unstruck_reports(db, id))

  rows = db.reports.all().under(id).to_list()
  proof same_members_sorted(
    rows,
    db.reports.entries().filter(((key, _)) => key.0 == id),
    (a, b) => a.0 < b.0,
  )
  rows.filter(((_, report)) => report.strike is none)
}

pub fn own_reports(db: State, user: User, id: Str) -> List<(ReportKey, Report)> {
  spec own = db.reports.entries().filter(((key, _)) => key.0 == id and key.2 == user.id)
  claim identical(result, own)

  keys = db.reports.all().under(id).keys().filter(((_, _, tester_id)) => tester_id == user.id)
  prove every key in keys { key.0 == id and db.reports.row(key) is not none }
  prove every key in keys {
    any row in db.reports.entries() { row.0 == key }
  }

  prove every key in keys {
    any row in own { row.0 == key }
  }

  proof same_members_sorted(keys, own.map(row => row.0), (a, b) => a < b)
  keys.map(key => (key, db.reports.get(key) else panic("a walk only finds keys that have rows")))
}

// This includes the struck ones.
pub fn reports_on(db: State, user: User, id: Str, number: Size) -> List<(ReportKey, Report)> {
  spec saved = db.reports.entries().filter(((key, _)) => key.0 == id and key.1 == number)
  claim identical(
    result,
    saved.map(((key, report)) => (key, audit.as_shown(db, user, key, report))),
  )

  rows = db.reports.all().under((id, number)).to_list()
  prove every (key, _) in rows { key.0 == id and key.1 == number }
  prove every row in rows {
    any other in db.reports.entries() { identical(row, other) }
  }

  proof same_members_sorted(rows, saved, (a, b) => a.0 < b.0)
  rows.map(((key, report)) => (key, visible_part(db, user, key, report)))
}

// A report may be struck for what it says, so then only its tester and the judges can read it.
fn visible_part(db: State, user: User, key: ReportKey, take report: Report) -> Report {
  claim identical(result, audit.as_shown(db, user, key, old report))

  (id, _, tester_id) = key
  if report.strike is none or tester_id == user.id or is_judge(db, user, id) { return report }
  findings = Findings { outcome: report.findings.outcome, clay: "", notes: "" }
  Report { findings, filed_at: report.filed_at, strike: report.strike }
}

pub fn report_refusal(db: State, user: User, id: Str, number: Size, now: Moment) -> Literal? {
  if number == 0 { return "The starting recipe takes no reports." }
  (contest, tested) = (challenge(db, user, id), entry(db, user, id, number))
  if not contest.is_open(now) { return closed }
  if tested.withdrawal is not none { return says_withdrawn(number) }
  if tested.author_id == user.id { return "This is your entry, so it's for others to test." }
  if db.reports.has((id, number, user.id)) { return "You've already reported on this entry." }
  none
}

// Whether the user may report on each of a challenge's first `count` recipes.
pub fn testable(db: State, user: User, id: Str, count: Size, now: Moment) -> List<Bool> {
  claim if db.challenges.row(id) is not none
      and (every number in 1..count { db.entries.row((id, number)) is not none }) {
    succeeds
  }

  claim if succeeds {
    result.size == count
      and every number, may_test in result { may_test == audit.may_test(db, user, id, number, now) }
  }

  List.filled_by(count, number => report_refusal(db, user, id, number, now) is none)
}

// Returns the user's own report, if they may still change it.
pub fn report_to_change(db: State, user: User, id: Str, number: Size, now: Moment) -> Report {
  report = db.reports.get((id, number, user.id))
    else fail calls.not_found("You have no report on this entry.")
  permit(change_refusal(challenge(db, user, id), report, now))
  report
}

pub fn may_change_report(
  db: State,
  user: User,
  key: ReportKey,
  report: Report,
  now: Moment,
) -> Bool {
  (id, _, tester_id) = key
  tester_id == user.id
    and db.challenges.get(id) is some(contest)
    and change_refusal(contest, report, now) is none
}

fn change_refusal(contest: Challenge, report: Report, now: Moment) -> Literal? {
  if not contest.is_open(now) { return closed }
  if report.strike is not none {
    return "A judge has struck your report, so it can't be changed."
  }

  none
}

pub fn judging_refusal(db: State, user: User, key: ReportKey) -> Literal? {
  (id, _, tester_id) = key
  if not is_judge(db, user, id) { return only_judges }
  if tester_id == user.id { return "You can't judge your own report." }
  none
}

pub fn report_to_judge(db: State, user: User, key: ReportKey) -> Report {
  permit(judging_refusal(db, user, key))
  db.reports.get(key) else fail calls.not_found("That report has been deleted.")
}

pub fn photo(db: State, user: User, photo_id: Str) -> Photo {
  // A photo that's hidden is refused in just the same way as one that doesn't exist.
  claim if succeeds {
    any key: ReportKey {
      db.reports.row(key) is some(report)
        and identical(report.photo, some(result))
        and not audit.is_hidden_from(db, user, key, report)
    }
  }

  claim if succeeds { result.id == photo_id }
  claim if fails refusal { identical(refusal, calls.not_found()) }

  for row in db.reports.all_with_key(it => it.photo, photo_id) {
    if visible_part(db, user, row.key(), row.value()).photo is some(found) { return found }
  }

  fail calls.not_found()
}

// ## Kiln loads
// These only look under the user's own id, so anyone else's load is one that doesn't exist.

// The newest comes first.
pub fn loads(db: State, user: User) -> List<(LoadKey, Load)> {
  own_loads(db, user).sorted_by(((_, it)) => -it.made_at.ms())
}

pub fn own_loads(db: State, user: User) -> List<(LoadKey, Load)> {
  claim identical(result, audit.loads_of(db, user))

  rows = db.loads.all().under(user.id).to_list()
  proof same_members_sorted(rows, audit.loads_of(db, user), (a, b) => a.0 < b.0)
  rows
}

pub fn load(db: State, user: User, load_id: Str) -> Load {
  db.loads.get((user.id, load_id))
    else fail calls.not_found("There's no such load. It may have been deleted.")
}

// Where an entry is, among a member's loads.
pub data Whereabouts { load_id: Text, load_name: Text, tile: Int, entry: Size }

// Lists each of this challenge's entries that's on one of the user's loads.
pub fn whereabouts(db: State, user: User, id: Str) -> List<Whereabouts> {
  whereabouts_on(own_loads(db, user), id)
}

// This isn't given the State, so it can't read anyone else's load.
fn whereabouts_on(own: [(LoadKey, Load)], id: Str) -> List<Whereabouts> {
  claim every number: Size {
    (any it in result { it.entry == number }) == audit.has_entry(own, id, number)
  }

  var found = List<Whereabouts>()
  for (key, it) in own {
    for tile in it.tiles {
      if tile.challenge_id != id { continue }
      found.push(Whereabouts {
        load_id: key.1,
        load_name: it.details.name,
        tile: tile.number,
        entry: tile.entry,
      })
    }
  }

  found
}

// Why an entry can't go on any of the user's loads, however they're fired.
pub fn loading_refusal(db: State, user: User, id: Str, number: Size, now: Moment) -> Text? {
  if report_refusal(db, user, id, number, now) is some(reason) { return Text(reason) }
  loaded = try whereabouts(db, user, id).first_where(it => it.entry == number)
  "This entry is already on your load {loaded.load_name}, as tile {loaded.tile}."
}

// Why a tile isn't waiting. It waits whenever its owner could report on its entry, which is just
// what its card's `may_test` tells the page.
pub fn waiting_refusal(db: State, user: User, tile: Tile, now: Moment) -> Literal? {
  report_refusal(db, user, tile.challenge_id, tile.entry, now)
}

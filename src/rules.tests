// These tests break each rule on purpose. The mutations never do, so nothing else would notice if
// one were weakened or removed.
import ../share/contest { Findings, Outcome, Terms }
import ../share/glaze { celadon, promise_of }
import ../share/kiln { Details }
import ../share/tweak { Tweak, adding }
import ./state { Challenge, Entry, Load, Report, Ruling, Tile, Vacancy }

const staff = Role.staff.rank()
const deadline = Moment.from_seconds(1_000)

fn challenge_by(host_id: Str) -> Challenge {
  terms = Terms { title: "Celadon", brief: "", closes_at: deadline }
  Challenge {
    host_id,
    terms,
    award: 100,
    promise: promise_of("Leach"),
    formula: celadon(),
    hosted_at: Moment.epoch(),
  }
}

fn entry_by(author_id: Str, parent: Size) -> Entry {
  Entry {
    author_id,
    parent,
    tweak: adding("Stain {parent}"),
    promise: promise_of("Jade"),
    entered_at: Moment.epoch(),
  }
}

fn report_of(outcome: Outcome) -> Report {
  Report { findings: Findings { outcome, clay: "", notes: "" }, filed_at: Moment.epoch() }
}

// Hana hosts the challenge "c". Ann has entry 1, and Bo's entry 2 is a remix of that. Cy has
// reported a success with Ann's. Hana and Sam have both acted as judges.
fn sample_state() -> State {
  var sample = State {}
  sample.challenges.insert("c", challenge_by("hana"))
  sample.entries.insert(("c", 1), entry_by("ann", 0))
  sample.entries.insert(("c", 2), entry_by("bo", 1))
  sample.reports.insert(("c", 1, "cy"), report_of(:success))
  for judge_id in ["hana", "sam"] { sample.bars.put(("c", judge_id), ()) }
  sample
}

// Returns the name of the rule that stops `user_id` from making this edit, or else "allowed".
fn verdict(
  user_id: Str,
  role: Int = 0,
  now: Moment = Moment.epoch(),
  before: State = sample_state(),
  make_edit: fn(edit State),
) -> Text {
  var after = copy before, tx = saved_state.fake_tx(user_id, now, role)
  make_edit(edit after)
  saved_state.run_rules(before, after, edit tx)
  if tx.broken_rule is some(rule) { "{rule}" } else { "allowed" }
}

test "only staff can set someone else's name" {
  expect verdict("ann", db => db.names.put("ann", "Ann")) == "allowed"
  expect verdict("bo", staff, db => db.names.put("ann", "Ann")) == "allowed"
  expect verdict("bo", db => db.names.put("ann", "Ann")).contains("someone else's name")
}

test "nobody hosts in someone else's name" {
  expect verdict("ann", db => db.challenges.put("d", challenge_by("ann"))) == "allowed"
  expect verdict("bo", db => db.challenges.put("d", challenge_by("ann"))).contains("nobody hosts")
}

test "a challenge's host, starting recipe and award never change" {
  saved = challenge_by("hana")
  changed = each(
    challenge_by("sam"),
    Challenge { ..saved, award: 5 },
    Challenge { ..saved, promise: promise_of("Shino") },
    Challenge { ..saved, formula: glaze.Formula { ..celadon(), cone: 6 } },
  )
  expect verdict("sam", staff, db => db.challenges.put("c", changed)).contains("never change")
}

test "only a judge changes an open challenge, or deletes an empty one" {
  var longer = challenge_by("hana"), before = sample_state()
  longer.terms.closes_at = deadline + 24h
  expect verdict("hana", db => db.challenges.put("c", longer)) == "allowed"
  expect verdict("hana", now: deadline, db => db.challenges.put("c", longer)).contains("an open")
  expect verdict("ann", staff, db => db.challenges.put("c", longer)).contains("only a judge")

  before.challenges.put("d", challenge_by("hana"))
  expect verdict("hana", before: before, db => db.challenges.remove("d")) == "allowed"
  expect verdict("cy", before: before, db => db.challenges.remove("d")).contains("only a judge")
  expect verdict("hana", db => db.challenges.remove("c")).contains("an empty one")
}

fn putting_entry(user_id: Str, number: Int, entry: Entry, now: Moment = Moment.epoch()) -> Text {
  verdict(user_id, now: now, db => db.entries.put(("c", number), entry))
}

test "members enter in their own name, on time, and not in their own challenge" {
  last_moment = deadline - 1ms
  expect putting_entry("cy", 3, Entry { ..entry_by("cy", 2), entered_at: last_moment }, last_moment)
    == "allowed"
  expect putting_entry("cy", 3, entry_by("cy", 2), deadline).contains("closed challenge")
  expect putting_entry("bo", 3, entry_by("cy", 2)).contains("in their own name")
  expect putting_entry("hana", 3, entry_by("hana", 2)).contains("not in their own challenge")
}

test "after the deadline an entry can be withdrawn, but not reworded" {
  reworded = Entry { ..entry_by("bo", 1), promise: promise_of("Moss") }
  expect putting_entry("bo", 2, reworded, deadline).contains("closed challenge")
  expect putting_entry("bo", 2, withdrawn_by("bo"), deadline) == "allowed"
}

test "an entry's parent is an earlier recipe in the same challenge" {
  (number, parent) = each((3, 3), (3, 4), (5, 4), (0, 0))
  expect putting_entry("cy", number, entry_by("cy", parent)).contains("an earlier recipe")
}

test "entries are numbered with no gaps" {
  expect putting_entry("cy", 4, entry_by("cy", 2)).contains("no gaps")
}

test "an entry's parent, author and change are permanent" {
  saved = entry_by("bo", 1)
  changed =
    each(Entry { ..saved, parent: 0 }, entry_by("cy", 1), Entry { ..saved, tweak: :cone(6) })
  expect putting_entry(each("bo", "hana"), 2, changed).contains("permanent")
  expect verdict("bo", db => db.entries.remove(("c", 2))).contains("permanent")
}

test "only its author rewords an entry, and not once it has a report" {
  (anns, bos) = (entry_by("ann", 0), entry_by("bo", 1))
  promise = promise_of("Moss")
  expect putting_entry("bo", 2, Entry { ..bos, promise }) == "allowed"
  expect putting_entry("hana", 2, Entry { ..bos, promise }).contains("only its author rewords")
  expect putting_entry("ann", 1, Entry { ..anns, promise }).contains("not once it has a report")
}

fn ruling_by(by_id: Str) -> Ruling { Ruling { by_id, reason: "No good" } }

pub fn withdrawn_by(by_id: Str) -> Entry {
  Entry { ..entry_by("bo", 1), withdrawal: ruling_by(by_id) }
}

test "only its author or a judge withdraws an entry, in their own name" {
  for (id, role) in [("bo", 0), ("hana", 0), ("sam", staff)] {
    expect verdict(id, role, db => db.entries.put(("c", 2), withdrawn_by(id))) == "allowed"
  }

  for (id, role) in [("cy", 0), ("ann", staff)] {
    expect verdict(id, role, db => db.entries.put(("c", 2), withdrawn_by(id))).contains("withdraws")
  }

  expect putting_entry("hana", 2, withdrawn_by("bo")).contains("withdraws")
}

test "a withdrawn entry stays so, and takes no remixes or reports" {
  var before = sample_state()
  before.entries.put(("c", 2), withdrawn_by("hana"))
  expect verdict("bo", before: before, db => db.entries.put(("c", 2), entry_by("bo", 1)))
    .contains("final")
  expect verdict("cy", before: before, db => db.entries.put(("c", 3), entry_by("cy", 2)))
    .contains("takes no")
  expect verdict("cy", before: before, db => db.reports.put(("c", 2, "cy"), report_of(:miss)))
    .contains("takes no")
}

fn start_withdrawn_by(by_id: Str) -> Challenge {
  Challenge { ..challenge_by("hana"), withdrawal: ruling_by(by_id) }
}

test "only a judge withdraws the starting recipe, in their own name, and even after the deadline" {
  now = each(Moment.epoch(), deadline)
  for (id, role) in [("hana", 0), ("sam", staff)] {
    expect verdict(id, role, now, db => db.challenges.put("c", start_withdrawn_by(id))) == "allowed"
  }

  for (id, role, by_id) in [("cy", 0, "cy"), ("ann", staff, "ann"), ("hana", 0, "sam")] {
    expect verdict(id, role, now, db => db.challenges.put("c", start_withdrawn_by(by_id)))
      .contains("only a judge")
  }

  var reopened = start_withdrawn_by("hana")
  reopened.terms.closes_at = deadline + 24h
  expect verdict("hana", now: deadline, db => db.challenges.put("c", reopened)).contains("an open")
}

test "a withdrawn starting recipe stays so, and takes no remixes, though its entries do" {
  var before = sample_state()
  before.challenges.put("c", start_withdrawn_by("sam"))
  for changed in [challenge_by("hana"), start_withdrawn_by("hana")] {
    expect verdict("hana", before: before, db => db.challenges.put("c", changed)).contains("final")
  }

  expect verdict("cy", before: before, db => db.entries.put(("c", 3), entry_by("cy", 0)))
    .contains("takes no")
  expect verdict("cy", before: before, db => db.entries.put(("c", 3), entry_by("cy", 2)))
    == "allowed"
}

fn putting_report(
  user_id: Str,
  tester_id: Str,
  report: Report,
  now: Moment = Moment.epoch(),
) -> Text {
  verdict(user_id, now: now, db => db.reports.put(("c", 1, tester_id), report))
}

test "nobody tests their own entry" {
  report = report_of(each(Outcome.success, Outcome.miss))
  expect putting_report("bo", "bo", report) == "allowed"
  expect putting_report("ann", "ann", report).contains("their own entry")
  expect verdict("bo", db => db.reports.put(("c", 3, "bo"), report)).contains("their own entry")
}

test "only its tester writes a report, and only while the challenge is open" {
  expect putting_report("cy", "cy", report_of(:miss)) == "allowed"
  expect putting_report("cy", "cy", report_of(:miss), deadline).contains("only while")
  expect putting_report(each("ann", "hana"), each("bo", "cy"), report_of(:miss))
    .contains("only its tester")
  expect verdict("hana", db => db.reports.remove(("c", 1, "cy"))).contains("only its tester")
}

pub fn struck_by(by_id: Str) -> Report {
  Report { ..report_of(:success), strike: ruling_by(by_id) }
}

test "only a judge strikes a report, in their own name, and they can't rewrite it" {
  expect putting_report("hana", "cy", struck_by("hana")) == "allowed"
  expect putting_report("bo", "cy", struck_by("bo")).contains("only a judge")
  expect putting_report("hana", "cy", struck_by("bo")).contains("only a judge")
  expect putting_report("hana", "hana", struck_by("hana")).contains("never their own")
  expect putting_report("hana", "cy", Report { ..report_of(:miss), strike: ruling_by("hana") })
    .contains("only its tester")
}

test "a tester can't delete or restore a struck report" {
  var before = sample_state()
  before.reports.put(("c", 1, "cy"), struck_by("hana"))
  expect verdict("cy", before: before, db => db.reports.remove(("c", 1, "cy"))).contains("unstruck")
  expect verdict("cy", before: before, db => db.reports.put(("c", 1, "cy"), report_of(:success)))
    .contains("only a judge")
}

// ## Judges

test "whoever strikes, restores, withdraws another's recipe or changes the terms is barred" {
  var before = sample_state(), renamed = challenge_by("hana")
  before.reports.put(("c", 2, "cy"), struck_by("hana"))
  renamed.terms.title = "Shino"
  (act, is_barred) = (each(0..5), each(false, true))
  said = verdict("tess", staff, before: before, db => {
    match act {
      0 => db.reports.put(("c", 1, "cy"), struck_by("tess"))
      1 => db.reports.put(("c", 2, "cy"), report_of(:success))
      2 => db.entries.put(("c", 2), withdrawn_by("tess"))
      3 => db.challenges.put("c", start_withdrawn_by("tess"))
      else => db.challenges.put("c", renamed)
    }

    if is_barred { db.bars.put(("c", "tess"), ()) }
  })

  expect said == if is_barred { "allowed" } else { "whoever acts as a judge is barred" }
}

test "a bar can't be lifted, or ignored" {
  expect verdict("sam", staff, db => db.bars.remove(("c", "sam"))).contains("a bar lasts")
  expect putting_entry("sam", 3, entry_by("sam", 2)).contains("barred from")
}

// ## Daily limits

test "no member changes the daily limits" {
  expect verdict("", db => db.limits.entries = 60) == "allowed"
  expect verdict("sam", staff, db => db.limits.entries = 60).contains("changes the daily limits")
}

test "an entry or a challenge counts towards its limit for exactly 24 hours" {
  var before = sample_state()
  before.limits = state.Limits { entries: 1, challenges: 1 }
  _ = before.challenges.update("c", it => { it.terms.closes_at = deadline + 168h })
  (age, is_allowed) = each((-1h, false), (0s, false), (24h - 1ms, false), (24h, true))
  now = Moment.epoch() + age
  entry = Entry { ..entry_by("ann", 2), entered_at: now }
  challenge = Challenge { ..challenge_by("hana"), hosted_at: now }
  for said in [
    verdict("ann", staff, now, before, db => db.entries.put(("c", 3), entry)),
    verdict("hana", staff, now, before, db => db.challenges.put("d", challenge)),
  ] {
    expect if is_allowed { said == "allowed" } else { said.contains("in 24 hours") }
  }
}

test "nobody gets round a limit by backdating, or by making two at once" {
  long_ago = Moment.epoch() - 24h
  undated = Challenge { ..challenge_by("hana"), hosted_at: none }
  verdicts = [
    putting_entry("cy", 3, Entry { ..entry_by("cy", 2), entered_at: long_ago }),
    putting_entry("bo", 2, Entry { ..entry_by("bo", 1), entered_at: long_ago }),
    verdict("hana", db => db.challenges.put("d", undated)),
    verdict("hana", db => db.challenges.put("c", undated)),
    verdict("hana", db => for id in ["d", "e"] { db.challenges.put(id, challenge_by("hana")) }),
  ]
  expect verdicts.all(it => it.contains("in 24 hours"))
}

// ## Invariants

test "a starting recipe lists each material once" {
  var doubled = challenge_by("ann")
  doubled.formula.ingredients =
    celadon().ingredients + [glaze.Ingredient { material: "SILICA", amount: 1 }]
  expect verdict("ann", db => db.challenges.put("d", doubled)).contains("each material once")
}

test "an entry's change fits its parent, with all that it has inherited, and changes something" {
  entry = entry_by("cy", 2)
  expect putting_entry("cy", 3, Entry { ..entry, tweak: :remove("Stain 0") }) == "allowed"
  misfit = each(Tweak.remove("Talc"), adding("stain 0"), adding("Stain 1"), Tweak.cone(10))
  expect putting_entry("cy", 3, Entry { ..entry, tweak: misfit }).contains("fits its parent")
}

test "a start refuses rows with an entry missing, or with a report on a missing entry" {
  var rows = sample_state()
  expect no_entry_is_missing(State {}, rows) and nobody_tests_their_own(State {}, rows)
  rows.entries.remove(("c", 1))
  expect not no_entry_is_missing(State {}, rows) and not nobody_tests_their_own(State {}, rows)
}

// Hana's challenge, with these parents and changes from entry 1 on.
pub fn contest_of(entries: [(Size, Tweak)]) -> State {
  var rows = State {}
  rows.challenges.insert("c", challenge_by("hana"))
  for i, (parent, tweak) in entries {
    rows.entries.insert(("c", i + 1), Entry { ..entry_by("ann", parent), tweak })
  }

  rows
}

test "a start checks a line of 10,000 remixes in good time" {
  set_time_limit(30s)
  line = List.filled_by(10_000, parent => (Size(parent), Tweak.schedule("Hold {parent}")))
  expect changes_fit(State {}, contest_of(line))
}

test "a start finds any misfit, in a large tree of any shape, in good time" {
  set_time_limit(30s)

  // The tree is a trunk with every later entry at its tip, so it runs from a fan to a line.
  (trunk, misfit) = (each(0, 5_000, 10_000), each(0, 1, 5_001, 10_000))
  entries = List.filled_by(10_000, i => {
    tweak: Tweak = if i + 1 == misfit { :remove("Talc") } else { :schedule("Hold {i}") }
    (Size(min(i, trunk)), tweak)
  })

  expect changes_fit(State {}, contest_of(entries)) == (misfit == 0)
}

// With so few changes to choose from, they often meet, and so don't fit.
test "a start accepts just the trees in which every recipe has a formula" (picks: List<(u8, u8)>) {
  tweaks: List<Tweak> = [adding("Tin"), :remove("tin"), :remove("Silica"), :cone(6), :cone(10)]
  entries = List.filled_by(picks.size, i => {
    (Size(Int(picks[i].0) % (i + 2)), copy tweaks[Int(picks[i].1) % tweaks.size])
  })

  for count in 0..=entries.size {
    rows = contest_of(entries[..count])
    all_fit = every number in 0..=count { formulas.work_out(rows, "c", number) is not none }
    expect changes_fit(State {}, rows) == all_fit
  }
}

// ## Kiln loads

fn tile_of(number: Int, entry: Size, challenge_id: Str = "c") -> Tile {
  Tile { number, challenge_id, entry, added_as: promise_of("Jade"), accepted: promise_of("Jade") }
}

// It has tile 2, and has had tiles 1 and 3.
fn friday() -> Load {
  details = Details { name: "Friday", batch: 200 }
  Load {
    details,
    cone: 10,
    atmosphere: :reduction,
    made_at: Moment.epoch(),
    tiles: [tile_of(2, 1)],
    last_number: 3,
  }
}

// Cy has the load "f".
fn with_friday() -> State {
  var sample = sample_state()
  sample.loads.insert(("cy", "f"), friday())
  sample
}

fn putting_load(user_id: Str, load_id: Str, load: Load) -> Text {
  verdict(user_id, staff, before: with_friday(), db => db.loads.put(("cy", load_id), load))
}

test "only its owner starts, changes or deletes a load" {
  renamed = Load { ..friday(), details: Details { name: "Monday", batch: 5 } }
  load_id = each("f", "g")
  expect putting_load("cy", load_id, renamed) == "allowed"
  expect putting_load("hana", load_id, renamed).contains("only its owner")
  expect verdict("cy", before: with_friday(), db => db.loads.remove(("cy", "f"))) == "allowed"
  expect verdict("hana", before: with_friday(), db => db.loads.remove(("cy", "f")))
    .contains("only its owner")
}

test "a load's firing never changes" {
  changed = each(Load { ..friday(), cone: 6 }, Load { ..friday(), atmosphere: :soda })
  expect putting_load("cy", "f", changed).contains("firing never changes")
}

test "nobody has more than 10 loads" {
  var before = with_friday()
  for i in 2..10 { before.loads.insert(("cy", "{i}"), friday()) }
  expect verdict("cy", before: before, db => db.loads.put(("cy", "10"), friday())) == "allowed"
  before.loads.insert(("cy", "10"), friday())
  expect verdict("cy", before: before, db => db.loads.put(("cy", "11"), friday()))
    .contains("10 loads")
}

fn putting_tiles(tiles: List<Tile>, last_number: Int = 3) -> Text {
  putting_load("cy", "f", Load { ..friday(), tiles, last_number })
}

test "a tile's number always means the same entry" {
  expect putting_tiles([tile_of(2, 1), tile_of(4, 2)], 4) == "allowed"
  expect putting_tiles([]) == "allowed"
  for answer in [
    putting_tiles([tile_of(2, 2)]),
    putting_tiles([tile_of(2, 1, "d")]),
    putting_tiles([tile_of(1, 1)]),
    putting_tiles([tile_of(2, 1), tile_of(3, 2)]),
    putting_tiles([tile_of(2, 1)], 2),
  ] {
    expect answer.contains("always means the same entry")
  }
}

// Friday has tile 2, has skipped 1, has had tile 3 moved out, and has had tile 4 removed.
fn after_moves(tiles: List<Tile>, vacancies: List<(Int, Vacancy)>, last_number: Int = 4) -> Text {
  var before = sample_state()
  before.loads.insert(("cy", "f"), Load {
    ..friday(),
    last_number: 4,
    vacancies: Map.of_pairs([(1, Vacancy.skipped), (3, :kept_for(("c", 2)))]),
  })

  load = Load { ..friday(), tiles, last_number, vacancies: Map.of_pairs(vacancies) }
  verdict("cy", before: before, db => db.loads.put(("cy", "f"), load))
}

test "no move gives a number to another entry, or frees it for one" {
  expect after_moves([tile_of(1, 7), tile_of(2, 1), tile_of(3, 2)], []) == "allowed"
  expect after_moves([], [(1, :skipped), (2, :kept_for(("c", 1))), (3, :kept_for(("c", 2)))])
    == "allowed"
  expect after_moves([tile_of(6, 7)], [(5, :skipped)], 6) == "allowed"
  for answer in [
    after_moves([tile_of(3, 7)], []),
    after_moves([tile_of(3, 2, "d")], []),
    after_moves([tile_of(4, 7)], []),
    after_moves([], [(2, :skipped)]),
    after_moves([], [(3, :skipped)]),
    after_moves([], [(4, :skipped)]),
    after_moves([], [(2, :kept_for(("c", 7)))]),
    after_moves([], [(3, :kept_for(("c", 7)))]),
    after_moves([], [(4, :kept_for(("c", 7)))]),
  ] {
    expect answer.contains("always means the same entry")
  }
}

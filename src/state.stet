// What the server saves, and the rules that every change has to follow. Rows are held in memory,
// and each change is synced to a log on disk before the reply is sent.
import server/attachments
import server/backend_uploads { SavedFile }
import server/members
import server/saved_state
import server/store
import ../share/contest { Award, Findings, Terms }
import ../share/glaze { Atmosphere, Cone, Formula, Promise, Sentence }
import ../share/kiln { Details, max_tiles }
import ../share/tweak { Keyed, Tweak }
import ./roles { Role }
import ./rules

pub type UserName = Text
  where not it.is_blank() and it.char_count() <= 100, "Enter a name of up to 100 characters."

// `promise`, `formula` and `withdrawal` are the starting recipe's. One that was hosted before there
// were daily limits has no `hosted_at`.
pub data Challenge {
  host_id: Text,
  terms: Terms,
  award: Award,
  promise: Promise,
  formula: Formula,
  hosted_at: Moment? = none,
  withdrawal: Ruling? = none,
}

pub fn Challenge.is_open(self, now: Moment) -> Bool { now < @terms.closes_at }

pub data ChallengeIndexes { host: store.Index<Text> }

pub ChallengeIndexes is store.Indexes<Text, Challenge> {
  fn add_keys(edit self, _id: Text, challenge: Challenge) { @host.add(challenge.host_id) }
}

// Who withdrew a recipe or struck a report, and why.
pub data Ruling { by_id: Text, reason: Sentence }

// A challenge's id, and the entry's number in it, which starts at 1.
pub type EntryKey = (Text, Int)

// `parent` is another entry's number, or 0 for the starting recipe.
pub data Entry {
  author_id: Text,
  parent: Size,
  tweak: Tweak,
  promise: Promise,
  entered_at: Moment,
  withdrawal: Ruling? = none,
}

pub fn Entry.formula_from(self, parent: Keyed) -> Keyed {
  @tweak.applied_to(parent) catch _ { panic("the change fitted its parent when it was entered") }
}

// `author` is by the author's id and then the challenge's, and `member` is by just the first.
pub data EntryIndexes { author: store.Index<(Text, Text)>, member: store.Index<Text> }

pub EntryIndexes is store.Indexes<EntryKey, Entry> {
  fn add_keys(edit self, key: EntryKey, entry: Entry) {
    @author.add((entry.author_id, key.0))
    @member.add(entry.author_id)
  }
}

// An entry's key, and then the tester's id. So there's no room for a member's second report.
pub type ReportKey = (Text, Int, Text)

pub data Photo { id: Text, file: SavedFile }

pub data Report {
  findings: Findings,
  filed_at: Moment,
  photo: Photo? = none,
  strike: Ruling? = none,
}

pub data ReportIndexes { photo: store.Index<Text> }

pub ReportIndexes is store.Indexes<ReportKey, Report> {
  fn add_keys(edit self, _key: ReportKey, report: Report) {
    if report.photo is some(photo) { @photo.add(photo.id) }
  }
}

// The owner's id, and then the load's.
pub type LoadKey = (Text, Text)

// `number` is what's written on the clay, and `entry` is the entry's number in its challenge.
// `added_as` is its promise when the tile was added, and `accepted` is the last that the owner
// took.
pub data Tile { number: Int, challenge_id: Text, entry: Size, added_as: Promise, accepted: Promise }

// Why a tile may still be moved in with a number: the load has never had it, or its tile was moved
// out, and so that entry alone may have it again.
pub type Vacancy = skipped | kept_for(EntryKey)

// `last_number` is the highest that the load has ever had. kiln_load.stet says how numbers are
// given.
pub data Load {
  details: Details,
  cone: Cone,
  atmosphere: Atmosphere,
  made_at: Moment,
  tiles: List<Tile> = [],
  last_number: Int = 0,
  vacancies: Map<Int, Vacancy> = Map(),
}
  where tiles.size <= max_tiles
    and last_number >= 0
    and tiles.all(tile => 1 <= tile.number <= last_number and not vacancies.has(tile.number))
    and vacancies.all((number, _) => 1 <= number <= last_number)
    and every j in 0..tiles.size {
      every i in 0..j { tiles[i].number < tiles[j].number }
    }

pub type Limit = Int where it >= 1

// How many of each a member may make in any 24 hours.
pub data Limits { entries: Limit = 50, challenges: Limit = 5 }

pub type Names = store.Table<Text, UserName>

pub type State {
  // By user id. Show these to others, and not email addresses.
  pub names: store.Table<Text, UserName> = store.Table(),
  pub challenges: store.Table<Text, Challenge, store.InMemory, ChallengeIndexes> = store.Table(),
  pub entries: store.Table<EntryKey, Entry, store.InMemory, EntryIndexes> = store.Table(),
  pub reports: store.Table<ReportKey, Report, store.InMemory, ReportIndexes> = store.Table(),

  // A challenge's id, and the id of someone who has acted as its judge, and so can never enter it.
  pub bars: store.Table<(Text, Text), ()> = store.Table(),

  pub loads: store.Table<LoadKey, Load> = store.Table(),

  // Each start saves these from its settings, so that the rules can see them.
  pub limits: Limits = Limits {},
}

pub State is store.Tables

// What the board's claims rest on. `State.invariants` lets no other state be saved or loaded.
pub spec fn State.is_valid(self) -> Bool { @has_no_gaps() and @reports_are_on_entries() }

pub spec fn State.has_no_gaps(self) -> Bool {
  every key: EntryKey {
    if @entries.row(key) is not none {
      key.1 == 1 or (key.1 > 1 and @entries.row((key.0, key.1 - 1)) is not none)
    }
  }
}

spec fn State.reports_are_on_entries(self) -> Bool {
  every key: ReportKey {
    if @reports.row(key) is not none {
      @entries.row((key.0, key.1)) is some(entry) and entry.author_id != key.2
    }
  }
}

pub proof fn new_state_is_valid() { claim State {}.is_valid() }

pub const database = saved_state.Database<State>.new()

// Users sign in with an email address that they've shown is theirs. Their session is in a cookie.
pub const store_options: saved_state.Options = saved_state.Options {
  members: members.Options {
    token_transport: :cookie,
    names: :confirmed_emails,
    top_role: Role.admin.rank(),  // so that an admin who leaves can be removed by another
  },
  files: attachments.Options { max_bytes_per_owner: 500_000_000 },
}

pub State is saved_state.Stored {
  keeps_members = true
  keeps_jobs = true
  keeps_files = true
  staff_role = Role.staff.rank()  // The lowest rank for an export that takes `Staff`.

  // This runs after every change, and nothing is saved if a rule is broken. `keeps_rule` checks
  // one as the server runs, and the `proved require` after it has `stet prove` show that no
  // mutation can break it. rules.stet spells them out, in this order and under these headings.
  fn rules(before: State, after: State, edit tx: saved_state.Tx) {
    // A new table won't compile until it's listed here, as a reminder to give it rules.
    State { names: _, challenges: _, entries: _, reports: _, bars: _, loads: _, limits: _ } = after

    // ## Accounts

    tx.guard_rule("only staff can set someone else's name", rules.own_name(before, after, tx))

    // ## Challenges

    kept_hosts =
      tx.keeps_rule("nobody hosts in someone else's name", rules.own_challenges(before, after, tx))
    proved require kept_hosts

    kept_starts = tx.keeps_rule(
      "a challenge's host, award, and starting promise and formula never change",
      rules.starts_are_fixed(before, after),
    )
    proved require kept_starts

    kept_terms = tx.keeps_rule(
      "only a judge changes an open challenge, rules on a closed one, or deletes an empty one",
      rules.judges_manage(before, after, tx),
    )
    proved require kept_terms

    kept_start_withdrawals = tx.keeps_rule(
      "only a judge withdraws the starting recipe, and that's final",
      rules.judges_withdraw_starts(before, after, tx),
    )
    proved require kept_start_withdrawals

    // ## Entries

    kept_authors = tx.keeps_rule(
      "members enter in their own name, and not in their own challenge",
      rules.own_entries(before, after, tx),
    )
    proved require kept_authors

    kept_tree = tx.keeps_rule(
      "an entry's parent is an earlier recipe in the same challenge",
      rules.parents_come_first(before, after),
    )
    proved require kept_tree

    kept_numbers =
      tx.keeps_rule("entries are numbered with no gaps", rules.numbers_run_on(before, after))
    proved require kept_numbers

    kept_parents = tx.keeps_rule(
      "an entry's parent, author and change are permanent",
      rules.lineage_is_fixed(before, after),
    )
    proved require kept_parents

    kept_entry_times = tx.keeps_rule(
      "nobody enters a closed challenge, or rewords an entry in one",
      rules.entries_are_on_time(before, after, tx),
    )
    proved require kept_entry_times

    kept_promises = tx.keeps_rule(
      "only its author rewords an entry, and not once it has a report",
      rules.promises_stand(before, after, tx),
    )
    proved require kept_promises

    kept_withdrawals = tx.keeps_rule(
      "only its author or a judge withdraws an entry, and that's final",
      rules.withdrawals_are_fair(before, after, tx),
    )
    proved require kept_withdrawals

    kept_withdrawn = tx.keeps_rule(
      "a withdrawn recipe takes no remixes or reports",
      rules.withdrawn_recipes_rest(before, after),
    )
    proved require kept_withdrawn

    // ## Reports

    kept_testers =
      tx.keeps_rule("nobody tests their own entry", rules.nobody_tests_their_own(before, after))
    proved require kept_testers

    kept_reports = tx.keeps_rule(
      "only its tester writes a report, and only while it's unstruck and the challenge is open",
      rules.own_reports(before, after, tx),
    )
    proved require kept_reports

    kept_strikes = tx.keeps_rule(
      "only a judge strikes or restores a report, and never their own",
      rules.judges_strike(before, after, tx),
    )
    proved require kept_strikes

    // ## Judges

    kept_acts =
      tx.keeps_rule("whoever acts as a judge is barred", rules.judging_bars(before, after, tx))
    proved require kept_acts

    kept_bars =
      tx.keeps_rule("a bar lasts as long as its challenge", rules.bars_last(before, after))
    proved require kept_bars

    kept_barred = tx.keeps_rule(
      "nobody enters a challenge that they're barred from",
      rules.barred_stay_out(before, after),
    )
    proved require kept_barred

    // ## Daily limits

    kept_limits =
      tx.keeps_rule("no member changes the daily limits", rules.limits_are_fixed(before, after, tx))
    proved require kept_limits

    kept_entry_limit = tx.keeps_rule(
      "nobody makes more entries in 24 hours than the limit",
      rules.entries_are_limited(before, after, tx),
    )
    proved require kept_entry_limit

    kept_hosting_limit = tx.keeps_rule(
      "nobody hosts more challenges in 24 hours than the limit",
      rules.hosting_is_limited(before, after, tx),
    )
    proved require kept_hosting_limit

    // ## Kiln loads

    kept_owners = tx.keeps_rule("only its owner changes a load", rules.own_loads(before, after, tx))
    proved require kept_owners

    kept_firings =
      tx.keeps_rule("a load's firing never changes", rules.firings_are_fixed(before, after))
    proved require kept_firings

    kept_load_limit =
      tx.keeps_rule("nobody has more than 10 loads", rules.loads_are_limited(before, after))
    proved require kept_load_limit

    kept_tiles = tx.keeps_rule(
      "a tile's number always means the same entry",
      rules.tile_numbers_stand(before, after),
    )
    proved require kept_tiles
  }

  // These run after every change too. A new release also checks every saved row against
  // them, and doesn't start if one is broken, as it would be if a saved change no longer fitted.
  fn invariants(before: State, after: State, edit checks: saved_state.Checks) {
    is_whole = rules.no_entry_is_missing(before, after)
    checks.guard_rule("no entry is missing", is_whole)
    is_fair = rules.nobody_tests_their_own(before, after)
    checks.guard_rule("a report is on someone else's entry", is_fair)
    proved require if before.is_valid() and is_whole and is_fair and checks.have_passed() {
      after.is_valid()
    }

    kept_materials = checks.keeps_rule(
      "a starting recipe lists each material once",
      rules.materials_are_distinct(before, after),
    )
    proved require kept_materials

    kept_changes = checks.keeps_rule(
      "an entry's change fits its parent, and changes something",
      rules.changes_fit(before, after),
    )
    proved require kept_changes
  }
}

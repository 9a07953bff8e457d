// The rules that `State.rules` and `State.invariants` name. Each compares the saved rows before and
// after a change. They share no code with access.stet, so that one slip can't get past both.
import server/saved_state { Tx }
import ../share/repeats
import ./formulas
import ./limits
import ./roles { Role }
import ./state { Challenge, EntryKey, Load, Report, State }

// ## Accounts

pub fn own_name(before: State, after: State, tx: Tx) -> Bool {
  tx.role >= Role.staff.rank()
    or after.names.all_changes(before.names, (id, _, _) => id == tx.user_id)
}

// ## Challenges

pub fn own_challenges(before: State, after: State, tx: Tx) -> Bool {
  after.challenges.all_new_values(before.challenges, it => it.host_id, id => id == tx.user_id)
}

pub fn starts_are_fixed(before: State, after: State) -> Bool {
  after.challenges.all_changes(before.challenges, (_, old_row, new_row) => {
    was = old_row else return true
    now = new_row else return true
    now.host_id == was.host_id
      and now.award == was.award
      and now.promise == was.promise
      and now.formula == was.formula
  })
}

// A closed challenge can change in just one way: its starting recipe may turn out to be unsafe, and
// be withdrawn. That's saved in the challenge's row, and `judges_withdraw_starts` has its rule.
pub fn judges_manage(before: State, after: State, tx: Tx) -> Bool {
  after.challenges.all_changes(
    before.challenges,
    (id, old_row, new_row) => match (old_row, new_row) {
      (none, _) => true
      (_, none) => is_judge(before, id, tx) and after.entries.count_under(id) == 0
      (some(was), some(now)) => {
        is_just_a_withdrawal = now == Challenge { ..was, withdrawal: now.withdrawal }
        is_judge(before, id, tx) and (was_open(before, id, tx) or is_just_a_withdrawal)
      }
    },
  )
}

pub fn judges_withdraw_starts(before: State, after: State, tx: Tx) -> Bool {
  after.challenges.all_changes(before.challenges, (id, old_row, new_row) => {
    now = new_row else return true
    if now.withdrawal == old_row?.withdrawal { return true }
    is_judge(before, id, tx) and old_row?.withdrawal is none and now.withdrawal?.by_id == tx.user_id
  })
}

fn was_open(before: State, id: Str, tx: Tx) -> Bool {
  before.challenges.get(id) is some(challenge) and tx.now < challenge.terms.closes_at
}

fn is_judge(before: State, id: Str, tx: Tx) -> Bool {
  has_entered = before.entries.count_by(it => it.author, (tx.user_id, id)) > 0
  before.challenges.get(id)?.host_id == tx.user_id
    or (tx.role >= Role.staff.rank() and not has_entered)
}

// ## Entries

pub fn own_entries(before: State, after: State, tx: Tx) -> Bool {
  after.entries.all_changes(before.entries, ((id, _), old_row, new_row) => {
    is_host = before.challenges.get(id)?.host_id == tx.user_id
    old_row is not none or (new_row?.author_id == tx.user_id and not is_host)
  })
}

// So the entries form one tree, with no loops and no orphans.
pub fn parents_come_first(before: State, after: State) -> Bool {
  after.entries.all_changes(before.entries, ((id, number), old_row, new_row) => {
    (none, some(entry)) = (old_row, new_row) else return true
    entry.parent < number
      and after.challenges.has(id)
      and (entry.parent == 0 or before.entries.has((id, entry.parent)))
  })
}

// Points are counted by an entry's position in its challenge, so that has to be its number.
pub fn numbers_run_on(before: State, after: State) -> Bool {
  after.entries.all_changes(before.entries, ((id, number), old_row, _) => {
    old_row is not none or number == before.entries.count_under(id) + 1
  })
}

pub fn lineage_is_fixed(before: State, after: State) -> Bool {
  after.entries.all_changes(before.entries, (_, old_row, new_row) => {
    was = old_row else return true
    now = new_row else return false
    now.parent == was.parent and now.author_id == was.author_id and now.tweak == was.tweak
  })
}

// Some saved entries are copies, so this is only about new ones.
pub spec fn glazes_are_new(before: State, after: State) -> Bool {
  every id: Text {
    every number: Size {
      if before.entries.row((id, number)) is none and after.entries.row((id, number)) is not none {
        formulas.is_original(after, id, number)
      }
    }
  }
}

// Once a challenge has closed, no entry is added or reworded. One can still be withdrawn.
pub fn entries_are_on_time(before: State, after: State, tx: Tx) -> Bool {
  after.entries.all_changes(before.entries, ((id, _), old_row, new_row) => {
    keeps_its_promise = (old_row, new_row) is (some(was), some(now)) and now.promise == was.promise
    keeps_its_promise or was_open(before, id, tx)
  })
}

pub fn promises_stand(before: State, after: State, tx: Tx) -> Bool {
  after.entries.all_changes(before.entries, (key, old_row, new_row) => {
    was = old_row else return true
    new_row?.promise == was.promise
      or (was.author_id == tx.user_id and before.reports.count_under(key) == 0)
  })
}

pub fn withdrawals_are_fair(before: State, after: State, tx: Tx) -> Bool {
  after.entries.all_changes(before.entries, ((id, _), old_row, new_row) => {
    (some(was), some(now)) = (old_row, new_row) else return true
    if now.withdrawal == was.withdrawal { return true }
    may_withdraw = was.author_id == tx.user_id or is_judge(before, id, tx)
    may_withdraw and was.withdrawal is none and now.withdrawal?.by_id == tx.user_id
  })
}

pub fn withdrawn_recipes_rest(before: State, after: State) -> Bool {
  no_remixes = after.entries.all_changes(before.entries, ((id, _), old_row, new_row) => {
    (none, some(entry)) = (old_row, new_row) else return true
    if entry.parent == 0 { return before.challenges.get(id)?.withdrawal is none }
    before.entries.get((id, entry.parent))?.withdrawal is none
  })

  no_reports = after.reports.all_changes(before.reports, ((id, number, _), old_row, _) => {
    old_row is not none or before.entries.get((id, number))?.withdrawal is none
  })

  no_remixes and no_reports
}

// ## Reports

pub fn nobody_tests_their_own(before: State, after: State) -> Bool {
  after.reports.all_changes(before.reports, ((id, number, tester_id), old_row, _) => {
    old_row is not none
      or (after.entries.get((id, number)) is some(entry) and entry.author_id != tester_id)
  })
}

// A judge's strike is saved in the report's row too, and `judges_strike` has its rule.
pub fn own_reports(before: State, after: State, tx: Tx) -> Bool {
  after.reports.all_changes(before.reports, ((id, _, tester_id), old_row, new_row) => {
    is_just_a_ruling = (old_row, new_row) is (some(was), some(now))
      and now == Report { ..was, strike: now.strike }
    is_just_a_ruling
      or (tester_id == tx.user_id and was_open(before, id, tx) and old_row?.strike is none)
  })
}

pub fn judges_strike(before: State, after: State, tx: Tx) -> Bool {
  after.reports.all_changes(before.reports, ((id, _, tester_id), old_row, new_row) => {
    if new_row?.strike == old_row?.strike { return true }
    if new_row?.strike is some(strike) and strike.by_id != tx.user_id { return false }
    is_judge(before, id, tx) and tester_id != tx.user_id
  })
}

// ## Judges

pub fn judging_bars(before: State, after: State, tx: Tx) -> Bool {
  for_strikes = after.reports.all_changes(before.reports, ((id, _, _), old_row, new_row) => {
    new_row?.strike == old_row?.strike or after.bars.has((id, tx.user_id))
  })

  for_withdrawals = after.entries.all_changes(before.entries, ((id, _), old_row, new_row) => {
    new_row?.withdrawal == old_row?.withdrawal
      or new_row?.author_id == tx.user_id
      or after.bars.has((id, tx.user_id))
  })

  for_challenges = after.challenges.all_changes(before.challenges, (id, old_row, new_row) => {
    (some(was), some(now)) = (old_row, new_row) else return true
    (now.terms == was.terms and now.withdrawal == was.withdrawal)
      or after.bars.has((id, tx.user_id))
  })

  for_strikes and for_withdrawals and for_challenges
}

pub fn bars_last(before: State, after: State) -> Bool {
  after.bars.all_changes(before.bars, ((id, _), _, new_row) => {
    new_row is not none or not after.challenges.has(id)
  })
}

pub fn barred_stay_out(before: State, after: State) -> Bool {
  after.entries.all_changes(before.entries, ((id, _), old_row, new_row) => {
    (none, some(entry)) = (old_row, new_row) else return true
    not after.bars.has((id, entry.author_id))
  })
}

// ## Daily limits

// A start saves them, in a change that has no user.
pub fn limits_are_fixed(before: State, after: State, tx: Tx) -> Bool {
  after.limits == before.limits or tx.user_id == ""
}

// Each entry keeps the time at which it was really made. They're made one at a time, and only while
// their author has room.
pub fn entries_are_limited(before: State, after: State, tx: Tx) -> Bool {
  after.entries.size() <= before.entries.size() + 1
    and after.entries.all_changes(before.entries, (_, old_row, new_row) => {
      now = new_row else return true
      if old_row is some(was) { return now.entered_at == was.entered_at }
      now.entered_at == tx.now
        and limits.entry_times(before, now.author_id).count(at => tx.now - 24h < at)
          < before.limits.entries
    })
}

// The same for challenges.
pub fn hosting_is_limited(before: State, after: State, tx: Tx) -> Bool {
  after.challenges.size() <= before.challenges.size() + 1
    and after.challenges.all_changes(before.challenges, (_, old_row, new_row) => {
      now = new_row else return true
      if old_row is some(was) { return now.hosted_at == was.hosted_at }
      now.hosted_at == tx.now
        and limits.hosting_times(before, now.host_id).count(at => tx.now - 24h < at)
          < before.limits.challenges
    })
}

// ## Kiln loads

pub fn own_loads(before: State, after: State, tx: Tx) -> Bool {
  after.loads.all_changes(before.loads, ((owner_id, _), _, _) => owner_id == tx.user_id)
}

pub fn firings_are_fixed(before: State, after: State) -> Bool {
  after.loads.all_changes(before.loads, (_, old_row, new_row) => {
    (some(was), some(now)) = (old_row, new_row) else return true
    now.cone == was.cone and now.atmosphere == was.atmosphere
  })
}

pub fn loads_are_limited(before: State, after: State) -> Bool {
  after.loads.all_changes(before.loads, ((owner_id, _), old_row, _) => {
    old_row is not none or after.loads.count_under(owner_id) <= 10
  })
}

// A number that has been given stays with its entry, or else is never seen again.
pub fn tile_numbers_stand(before: State, after: State) -> Bool {
  after.loads.all_changes(before.loads, (_, old_row, new_row) => {
    (some(was), some(now)) = (old_row, new_row) else return true
    now.last_number >= was.last_number
      and now.tiles.all(tile => may_mean(was, tile.number, (tile.challenge_id, tile.entry)))
      and now.vacancies.all((number, vacancy) => match vacancy {
        :skipped => has_never_had(was, number)
        :kept_for(entry) => may_mean(was, number, entry)
      })
  })
}

fn has_never_had(load: Load, number: Int) -> Bool {
  number > load.last_number or load.vacancies.get(number) is some(:skipped)
}

fn may_mean(load: Load, number: Int, entry: EntryKey) -> Bool {
  has_never_had(load, number)
    or (load.vacancies.get(number) is some(:kept_for(kept)) and kept == entry)
    or load.tiles.any(
      it => it.number == number and it.challenge_id == entry.0 and it.entry == entry.1
    )
}

// ## Invariants
// At a start, `before` is empty, so that every row counts as new.

pub fn materials_are_distinct(before: State, after: State) -> Bool {
  after.challenges.all_new_values(
    before.challenges,
    it => it.formula,
    formula => repeats.repeat_in_saved_recipe(formula.ingredients) is none,
  )
}

// Only a new entry needs checking, since nothing that its formula depends on can change.
pub fn changes_fit(before: State, after: State) -> Bool {
  after.entries.all_changes(before.entries, ((id, number), old_row, _) => {
    if old_row is not none { return true }

    // A start takes each challenge whole, and `no_entry_is_missing` sees that it has an entry 1.
    if not before.challenges.has(id) {
      return number > 1 or formulas.work_out_all(after, id) is not none
    }

    Size.of(number) is some(at) and formulas.work_out(after, id, at) is not none
  })
}

pub fn no_entry_is_missing(before: State, after: State) -> Bool {
  after.entries.all_changes(before.entries, ((id, number), old_row, _) => {
    old_row is not none or number == 1 or (number > 1 and after.entries.has((id, number - 1)))
  })
}

// What a member has to be shown or allowed, given the saved rows. The server's claims about boards,
// recipes, loads, limits, judging and secrets are made of these. None of this runs, and it shares
// no code with what it judges.
import server/backend { User }
import ../share/contest { Findings }
import ../share/family { Family }
import ../share/points
import ./board { Card, Standing }
import ./roles { Role }
import ./state { Challenge, Entry, EntryKey, Load, LoadKey, Names, Report, ReportKey, State, Tile }

// ## The rows that count

// The newest comes first.
pub spec fn challenge_ids(db: State) -> [Text] {
  db.challenges.entries().map(row => row.0).reversed()
}

pub spec fn unstruck_reports(db: State, id: Str) -> [(ReportKey, Report)] {
  db.reports.entries()
    .filter(((key, _)) => key.0 == id)
    .filter(((_, report)) => report.strike is none)
}

// An entry's number, once for each of these reports that's a success with it.
pub spec fn successes_in(reports: [(ReportKey, Report)]) -> [Int] {
  reports.filter(((_, report)) => report.findings.outcome is :success).map(((key, _)) => key.1)
}

// What counts towards a member's daily limits: whatever of theirs is less than 24 hours old.
pub spec fn count_in_a_day(times: [Moment], now: Moment) -> Int {
  times.count(at => now - 24h < at)
}

pub spec fn entry_times(db: State, user_id: Str) -> [Moment] {
  db.entries.entries()
    .filter(((_, entry)) => entry.author_id == user_id)
    .map(row => row.1.entered_at)
}

pub spec fn hosting_times(db: State, user_id: Str) -> [Moment] {
  db.challenges.entries()
    .filter(((_, challenge)) => challenge.host_id == user_id)
    .filter_map(row => row.1.hosted_at)
}

// Whether a strike by this judge stands in the challenge, or their withdrawal of another's entry.
pub spec fn has_a_ruling(db: State, id: Str, judge_id: Str) -> Bool {
  has_struck = any key: ReportKey {
    key.0 == id and db.reports.row(key)?.strike?.by_id == judge_id
  }

  has_struck or any key: EntryKey {
    key.0 == id
      and db.entries.row(key) is some(entry)
      and entry.withdrawal?.by_id == judge_id
      and entry.author_id != judge_id
  }
}

// ## Cards

// There's a card for the starting recipe and for each entry, with its saved parent and author,
// which says whether it has been withdrawn.
pub spec fn shows_the_entries(cards: [Card], db: State, id: Str) -> Bool {
  has_each = every number: Int {
    if db.entries.row((id, number)) is not none { 1 <= number < cards.size }
  }

  has_each and every number, card in cards {
    card.number == number
      and if number == 0 {
        card.parent is none
          and (card.withdrawal is none) == (db.challenges.row(id)?.withdrawal is none)
      } else {
        db.entries.row((id, number)) is some(entry)
          and card.parent == entry.parent
          and card.author_id == entry.author_id
          and (card.withdrawal is none) == (entry.withdrawal is none)
      }
  }
}

pub spec fn has_a_card_each(cards: [Card], challenge: Challenge, entries: [Entry]) -> Bool {
  cards.size == entries.size + 1
    and cards[0].parent is none
    and (cards[0].withdrawal is none) == (challenge.withdrawal is none)
    and marks_the_descendants(cards)
    and (every number, card in cards { card.number == number })
    and every i, entry in entries {
      cards[i + 1].parent == entry.parent
        and cards[i + 1].author_id == entry.author_id
        and (cards[i + 1].withdrawal is none) == (entry.withdrawal is none)
    }
}

pub spec fn are_same_recipes(cards: [Card], others: [Card]) -> Bool {
  cards.size == others.size and every i, card in cards {
    card.number == others[i].number
      and card.parent == others[i].parent
      and card.author_id == others[i].author_id
      and card.withdrawal == others[i].withdrawal
      and card.has_withdrawn_ancestor == others[i].has_withdrawn_ancestor
  }
}

// A card is marked just if its parent is withdrawn, or is marked itself.
pub spec fn marks_the_descendants(cards: [Card]) -> Bool {
  every number, card in cards {
    match card.parent {
      none => not card.has_withdrawn_ancestor
      some(at) => at < number
        and card.has_withdrawn_ancestor
          == (cards[at].withdrawal is not none or cards[at].has_withdrawn_ancestor)
    }
  }
}

// The numbers of a recipe's withdrawn ancestors, nearest first.
pub spec fn withdrawn_ancestors(db: State, id: Str, number: Size) -> [Size] {
  decreases number

  parent = db.entries.row((id, number))?.parent else return []
  if parent >= number { return [] }
  if parent == 0 {
    return if db.challenges.row(id)?.withdrawal is none { [] } else { [parent] }
  }

  further = withdrawn_ancestors(db, id, parent)
  if db.entries.row((id, parent))?.withdrawal is none { further } else { [parent] + further }
}

// Each of these reports is counted once, on its own entry.
pub spec fn counts_the_reports(cards: [Card], reports: [(ReportKey, Report)]) -> Bool {
  every number, card in cards {
    card.firings == reports.count(((key, _)) => key.1 == number)
      and card.successes == successes_in(reports).count(entry => entry == number)
  }
}

pub spec fn is_tree_of(cards: [Card], family: Family) -> Bool {
  family.size() == cards.size
    and every number in 1..cards.size { cards[number].parent == family.parent_of(number) }
}

// Each card has the points that the halving rule gives it, for these successes and nothing else.
pub spec fn shares_out(cards: [Card], family: Family, successes: [Int], award: Int) -> Bool {
  every number, card in cards {
    card.points.earned == award * successes.count(entry => entry == number)
      and card.points.kept == successes.sum(entry => points.share_of(family, number, entry, award))
      and card.points.passed_up
        == successes.sum(entry => points.passed_up_by(family, number, entry, award))
      and card.points.received == points.from_remixes(family, cards.map(it => it.points), number)
  }
}

// ## Standings

// Just the authors of these entries are listed, once each, with their entries' totals.
pub spec fn lists_the_entrants(standings: [Standing], entries: [Card]) -> Bool {
  has_each = every card in entries { standings.any(it => it.id == card.author_id) }
  has_each and standings.all_distinct(it => it.id) and every standing in standings {
    theirs = entries.filter(card => card.author_id == standing.id)
    standing.entries == theirs.size
      and standing.entries > 0
      and standing.points.earned == theirs.sum(card => card.points.earned)
      and standing.points.received == theirs.sum(card => card.points.received)
      and standing.points.passed_up == theirs.sum(card => card.points.passed_up)
      and standing.points.kept == theirs.sum(card => card.points.kept)
  }
}

// The best comes first, and a member is behind just those who kept more.
pub spec fn is_ranked(standings: [Standing]) -> Bool {
  every i, standing in standings {
    standing.place == 1 + standings.count(other => other.points.kept > standing.points.kept)
      and (i == 0 or standings[i - 1].points.kept >= standing.points.kept)
  }
}

pub spec fn names_the_members(standings: [Standing], names: Names, viewer_id: Str) -> Bool {
  every it in standings {
    it.name == (names.row(it.id) else "") and it.is_me == (it.id == viewer_id)
  }
}

// Nobody leads, or wins, with no points.
pub spec fn leaders_of(standings: [Standing]) -> [Text] {
  standings.filter(it => it.place == 1 and it.points.kept > 0).map(it => it.name)
}

// ## One member's view

// A struck report's clay, notes and photo are hidden from all but its tester and the judges.
pub spec fn is_hidden_from(db: State, user: User, key: ReportKey, report: Report) -> Bool {
  (id, _, tester_id) = key
  is_host = db.challenges.row(id)?.host_id == user.id
  has_entered = db.entries.count_by(it => it.author, (user.id, id)) > 0
  is_judge = is_host or (user.role >= Role.staff.rank() and not has_entered)
  report.strike is not none and tester_id != user.id and not is_judge
}

pub spec fn as_shown(db: State, user: User, key: ReportKey, report: Report) -> Report {
  if not is_hidden_from(db, user, key, report) { return report }
  Report { ..report, findings: Findings { ..report.findings, clay: "", notes: "" }, photo: none }
}

pub spec fn may_test(db: State, user: User, id: Str, number: Size, now: Moment) -> Bool {
  (some(challenge), some(entry)) =
    (db.challenges.row(id), db.entries.row((id, number))) else return false
  number > 0
    and now < challenge.terms.closes_at
    and entry.withdrawal is none
    and entry.author_id != user.id
    and db.reports.row((id, number, user.id)) is none
}

// ## Kiln loads

pub spec fn loads_of(db: State, user: User) -> [(LoadKey, Load)] {
  db.loads.entries().filter(((key, _)) => key.0 == user.id)
}

pub spec fn has_entry(loads: [(LoadKey, Load)], id: Str, number: Size) -> Bool {
  any (_, load) in loads {
    any tile in load.tiles { tile.challenge_id == id and tile.entry == number }
  }
}

// Whether a tile is waiting, and its owner has accepted what it now promises.
pub spec fn may_unload(db: State, user: User, tile: Tile, now: Moment) -> Bool {
  may_test(db, user, tile.challenge_id, tile.entry, now)
    and db.entries.row((tile.challenge_id, tile.entry))?.promise == tile.accepted
}

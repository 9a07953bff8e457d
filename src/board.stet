// A challenge as a whole: its recipes, their points, and the standings.
import unicode
import server/backend { Now, User }
import ../share/contest { Award, Terms }
import ../share/family { Family }
import ../share/glaze { Promise }
import ../share/points { Points }
import ../share/ranking { Score }
import ../share/tweak { Keyed }
import ../share/tweak_summary { summary_of }
import ./access
import ./account
import ./audit
import ./reports { ShownReport }
import ./state { Challenge, Entry, Names, Report, ReportKey, Ruling, State }

// A recipe in brief. The starting recipe has no `parent`.
pub data Card {
  key number: Size,
  parent: Size?,
  promise: Promise,
  change: Text,
  author_id: Text,
  author: Text,
  withdrawal: Text? = none,
  has_withdrawn_ancestor: Bool = false,
  is_mine: Bool = false,
  may_test: Bool = false,
  successes: Int = 0,
  firings: Int = 0,
  points: Points = Points {},
}

pub data Standing {
  key id: Text,
  place: Int,
  name: Text,
  is_me: Bool,
  entries: Int,
  points: Points,
}

// A recipe's number is its position in `cards`.
pub data Board {
  id: Text,
  terms: Terms,
  award: Award,
  is_open: Bool,
  may_manage: Bool,
  host: Text,
  firing: Text,
  cards: List<Card>,
  standings: List<Standing>,
  leaders: List<Text>,
  latest: List<ShownReport>,
}

const max_latest = 5

export query get(user: User, db: State, now: Now, id: Text) -> Board { load(db, user, id, now) }

pub fn load(db: State, user: User, id: Str, now: Moment) -> Board {
  spec unstruck = audit.unstruck_reports(db, id)
  spec earning = audit.successes_in(unstruck)

  // Any member is given any challenge's board, and it's true to the saved rows.
  claim if db.is_valid() { succeeds == (db.challenges.row(id) is not none) }
  claim if succeeds {
    result.cards.size >= 1 and result.award == db.challenges.row(id)?.award
  }

  claim if succeeds and db.is_valid() { audit.shows_the_entries(result.cards, db, id) }
  claim if succeeds { audit.marks_the_descendants(result.cards) }
  claim if succeeds { audit.counts_the_reports(result.cards, unstruck) }
  claim if succeeds {
    any tree: Family {
      audit.is_tree_of(result.cards, tree)
        and audit.shares_out(result.cards, tree, earning, result.award)
    }
  }

  claim if succeeds {
    audit.lists_the_entrants(result.standings, result.cards[1..])
  }

  claim if succeeds { audit.is_ranked(result.standings) }
  claim if succeeds { audit.names_the_members(result.standings, db.names, user.id) }
  claim if succeeds { result.leaders == audit.leaders_of(result.standings) }

  // The members and the starting recipe hold all that was earned, and no more.
  claim if succeeds {
    result.standings.sum(it => it.points.kept) + result.cards[0].points.kept
      == result.award * earning.size
  }

  challenge = access.challenge(db, user, id)
  entries = access.entries(db, user, id)
  counted = access.counted_reports(db, user, id)
  prove if db.is_valid() {
    every number in 1..entries.size + 1 {
      identical(db.entries.row((id, number)), some(entries[number - 1]))
    }
  }

  may_test = access.testable(db, user, id, entries.size + 1, now)
  cards = scored_cards(db.names, user, challenge, entries, counted, may_test)
  standings = standings_of(db.names, user, cards[1..])
  Board {
    id,
    terms: challenge.terms,
    award: challenge.award,
    is_open: challenge.is_open(now),
    may_manage: access.is_judge(db, user, id) and (challenge.is_open(now) or entries.is_empty()),
    host: account.name_of(db.names, challenge.host_id),
    firing: challenge.formula.firing_text(),
    cards,
    leaders: standings.filter(it => it.place == 1 and it.points.kept > 0).map(it => it.name),
    standings,
    latest: reports.newest_first(db, user, counted, now, limit: max_latest),
  }
}

// This and `standings_of` aren't given the State, so they can't read a report that's hidden.
fn scored_cards(
  names: Names,
  user: User,
  challenge: Challenge,
  entries: [Entry],
  counted: [(ReportKey, Report)],
  may_test: [Bool],
) -> List<Card> {
  spec earning = audit.successes_in(counted)
  claim audit.has_a_card_each(result, challenge, entries)
    and audit.counts_the_reports(result, counted)
  claim any tree: Family {
    audit.is_tree_of(result, tree) and audit.shares_out(result, tree, earning, challenge.award)
  }

  claim result.sum(card => card.points.kept) == challenge.award * earning.size

  var cards = cards_of(names, challenge, entries)
  for edit card in cards {
    card.is_mine = card.author_id == user.id
    card.may_test = may_test[card.number]
  }

  score(edit cards, Family(entries.map(entry => entry.parent)), counted, challenge.award)
  cards
}

fn cards_of(names: Names, challenge: Challenge, entries: [Entry]) -> List<Card> {
  claim audit.has_a_card_each(result, challenge, entries) and audit.counts_the_reports(result, [])

  // Every front page waits for this, and finding a name's key is its slowest step. So that's done
  // once for each starting material, and then only for the names that a change mentions.
  claim unicode.name_key.calls.size <= glaze.max_materials + 3 * entries.size

  var cards: List<Card> = [
    Card {
      number: 0,
      parent: none,
      promise: challenge.promise,
      change: "Starting recipe",
      author_id: challenge.host_id,
      author: account.name_of(names, challenge.host_id),
      withdrawal: notice_of(names, challenge.withdrawal),
    },
  ]
  var formulas: List<Keyed> = [Keyed(challenge.formula)]
  for entry in entries {
    parent = cards[entry.parent]
    has_withdrawn_ancestor = parent.withdrawal is not none or parent.has_withdrawn_ancestor
    cards.push(Card {
      number: cards.size,
      parent: entry.parent,
      promise: entry.promise,
      change: summary_of(entry.tweak, formulas[entry.parent]),
      author_id: entry.author_id,
      author: account.name_of(names, entry.author_id),
      withdrawal: notice_of(names, entry.withdrawal),
      has_withdrawn_ancestor,
    })

    formulas.push(entry.formula_from(formulas[entry.parent]))
  }

  cards
}

fn notice_of(names: Names, withdrawal: Ruling?) -> Text? {
  withdrawal.map(it => "Withdrawn by {account.name_of(names, it.by_id)}: {it.reason}")
}

fn score(edit cards: List<Card>, tree: Family, counted: [(ReportKey, Report)], award: Award) {
  proved require tree.size() == cards.size and audit.counts_the_reports(cards, [])
  spec earning = audit.successes_in(counted)
  claim audit.are_same_recipes(cards, old cards) and audit.counts_the_reports(cards, counted)
  claim audit.shares_out(cards, tree, earning, award)
  claim cards.sum(card => card.points.kept) == award * earning.size

  successes = count_reports(counted, edit cards)
  totals = points.tally(tree, successes, award)
  for number in 0..cards.size { cards[number].points = totals[number] }
  prove identical(cards.map(it => it.points), totals)
}

// Counts each report on its entry's card, and returns the entry's number for each success.
fn count_reports(counted: [(ReportKey, Report)], edit cards: List<Card>) -> List<Size> {
  proved require audit.counts_the_reports(cards, [])
  claim audit.are_same_recipes(cards, old cards) and audit.counts_the_reports(cards, counted)
  claim result.map(it => Int(it)) == audit.successes_in(counted)

  var successes = List<Size>()
  for done, ((_, number, _), report) in counted {
    invariant audit.are_same_recipes(cards, old cards)
      and audit.counts_the_reports(cards, counted[..done])
    invariant successes.map(it => Int(it)) == audit.successes_in(counted[..done])

    cards[number].firings += 1
    if report.findings.outcome is :success {
      cards[number].successes += 1
      successes.push(number)
    }
  }

  successes
}

fn standings_of(names: Names, user: User, entries: [Card]) -> List<Standing> {
  claim audit.lists_the_entrants(result, entries)
  claim audit.is_ranked(result) and audit.names_the_members(result, names, user.id)
  claim result.sum(it => it.points.kept) == entries.sum(card => card.points.kept)

  scores = entries.map(card => Score { member_id: card.author_id, points: card.points.kept })
  ranking.rank(scores).map(ranked => {
    theirs = entries.filter_map(card => if card.author_id == ranked.member_id {
      some(card.points)
    } else {
      none
    })

    Standing {
      id: ranked.member_id,
      place: ranked.place,
      name: account.name_of(names, ranked.member_id),
      is_me: ranked.member_id == user.id,
      entries: theirs.size,
      points: Points {
        earned: theirs.sum(it => it.earned),
        received: theirs.sum(it => it.received),
        passed_up: theirs.sum(it => it.passed_up),
        kept: ranked.points,
      },
    }
  })
}

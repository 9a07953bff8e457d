// A challenge as a whole: its recipes, their points, and the standings.
import server/backend { Now, User }
import ../share/contest { Award, Terms }
import ../share/family { Family }
import ../share/glaze { Formula, Promise }
import ../share/points { Points }
import ../share/ranking { Score }
import ./access
import ./account
import ./reports { Firing }
import ./state { Challenge, Entry, Report, ReportKey, State }

// A recipe in brief. The starting recipe has no `parent`.
pub data Card {
  key number: Size,
  parent: Size?,
  promise: Promise,
  change: Text,
  author_id: Text,
  author: Text,
  withdrawal: Text? = none,
  is_mine: Bool = false,
  may_test: Bool = false,
  successes: Int = 0,
  firings: Int = 0,
  points: Points = Points {},
}

pub data Standing {
  key id: Text,
  place: Int,
  name: Text,
  is_me: Bool,
  entries: Int,
  points: Points,
}

// A recipe's number is its position in `cards`.
pub data Board {
  id: Text,
  terms: Terms,
  award: Award,
  is_open: Bool,
  may_manage: Bool,
  host: Text,
  firing: Text,
  cards: List<Card>,
  standings: List<Standing>,
  leaders: List<Text>,
  latest: List<Firing>,
}

const max_latest = 5

export query get(user: User, db: State, now: Now, id: Text) -> Board { load(db, user, id, now) }

pub fn load(db: State, user: User, id: Str, now: Moment) -> Board {
  challenge = access.challenge(db, user, id)
  entries = access.entries(db, user, id)
  var cards = cards_of(db, challenge, entries)
  counted = access.counted_reports(db, user, id)
  successes = count_reports(counted, edit cards)
  totals = points.tally(Family(entries.map(entry => entry.parent)), successes, challenge.award)
  for edit card in cards {
    card.points = totals[card.number]
    card.is_mine = card.author_id == user.id
    card.may_test = access.report_refusal(db, user, id, card.number, now) is none
  }

  standings = standings_of(db, user, cards[1..])
  Board {
    id,
    terms: challenge.terms,
    award: challenge.award,
    is_open: challenge.is_open(now),
    may_manage: access.is_judge(db, user, id) and (challenge.is_open(now) or entries.is_empty()),
    host: account.name_of(db, challenge.host_id),
    firing: challenge.formula.firing_text(),
    cards,
    leaders: standings.filter(it => it.place == 1 and it.points.kept > 0).map(it => it.name),
    standings,
    latest: reports.newest_first(db, user, counted, now, limit: max_latest),
  }
}

fn cards_of(db: State, challenge: Challenge, entries: [Entry]) -> List<Card> {
  var cards: List<Card> = [
    Card {
      number: 0,
      parent: none,
      promise: challenge.promise,
      change: "Starting recipe",
      author_id: challenge.host_id,
      author: account.name_of(db, challenge.host_id),
    },
  ]
  var formulas: List<Formula> = [challenge.formula]
  for entry in entries {
    cards.push(Card {
      number: cards.size,
      parent: entry.parent,
      promise: entry.promise,
      change: entry.tweak.summary(formulas[entry.parent]),
      author_id: entry.author_id,
      author: account.name_of(db, entry.author_id),
      withdrawal: entry.withdrawal.map(
        it => "Withdrawn by {account.name_of(db, it.by_id)}: {it.reason}"
      ),
    })

    formulas.push(entry.formula_from(formulas[entry.parent]))
  }

  cards
}

// Counts each report on its entry's card, and returns the entry's number for each success.
fn count_reports(counted: [(ReportKey, Report)], edit cards: List<Card>) -> List<Size> {
  var successes = List<Size>()
  for ((_, number, _), report) in counted {
    cards[number].firings += 1
    if report.findings.outcome is :success {
      cards[number].successes += 1
      successes.push(number)
    }
  }

  successes
}

fn standings_of(db: State, user: User, entries: [Card]) -> List<Standing> {
  scores = entries.map(card => Score { member_id: card.author_id, points: card.points.kept })
  ranking.rank(scores).map(ranked => {
    theirs = entries.filter_map(card => if card.author_id == ranked.member_id {
      some(card.points)
    } else {
      none
    })

    Standing {
      id: ranked.member_id,
      place: ranked.place,
      name: account.name_of(db, ranked.member_id),
      is_me: ranked.member_id == user.id,
      entries: theirs.size,
      points: Points {
        earned: theirs.sum(it => it.earned),
        received: theirs.sum(it => it.received),
        passed_up: theirs.sum(it => it.passed_up),
        kept: ranked.points,
      },
    }
  })
}

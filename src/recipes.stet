// One recipe in full.
import server/backend { Now, User }
import ../share/family { Family }
import ../share/glaze { Formula }
import ../share/points
import ./access
import ./audit
import ./board { Board, Card }
import ./entries
import ./formulas
import ./reports { ShownReport }
import ./state { State }

// What a recipe in the line keeps of one success by the last.
pub data Share { card: Card, points: Int }

// `line` runs from the starting recipe down to this one, and `warnings` has its withdrawn
// ancestors. A refusal says why the user can't do something, and is none if they can.
pub data Recipe {
  challenge_id: Text,
  challenge_title: Text,
  card: Card,
  formula: Formula,
  parent_formula: Formula?,
  line: List<Share>,
  warnings: List<Card>,
  remixes: List<Card>,
  firings: List<ShownReport>,
  remix_refusal: Text?,
  report_refusal: Text?,
  bar_refusal: Text?,
  judging_would_bar: Bool,
  may_reword: Bool,
  may_withdraw: Bool,
}

export query get(user: User, db: State, now: Now, id: Text, number: Size) -> Recipe {
  claim if succeeds {
    identical(some(result.formula), formulas.formula_at(db, id, number)?.formula)
  }

  claim if succeeds and db.is_valid() {
    result.warnings.map(it => it.number) == audit.withdrawn_ancestors(db, id, number)
  }

  formula = entries.formula_of(db, user, id, number).formula
  contest = board.load(db, user, id, now)
  card = contest.cards[number]
  Recipe {
    challenge_id: id,
    challenge_title: contest.terms.title,
    card,
    formula,
    parent_formula: card.parent.map(parent => entries.formula_of(db, user, id, parent).formula),
    line: shares_of_a_success(contest, number),
    warnings: withdrawn_ancestors(contest.cards, number),
    remixes: contest.cards.filter(it => it.parent == number),
    firings: reports.newest_first(db, user, access.reports_on(db, user, id, number), now),
    remix_refusal: access.remix_refusal(db, user, id, number, now),
    report_refusal: access.report_refusal(db, user, id, number, now),
    bar_refusal: access.bar_refusal(db, user, id),
    judging_would_bar: access.judging_would_bar(db, user, id, now),
    may_reword: number > 0 and access.reword_refusal(db, user, id, number, now) is none,
    may_withdraw: access.withdraw_refusal(db, user, id, number) is none,
  }
}

fn shares_of_a_success(contest: Board, number: Size) -> List<Share> {
  tree = Family(contest.cards.filter_map(card => card.parent))
  shares = points.tally(tree, [number], contest.award)
  tree.line_of(number)
    .reversed()
    .map(at => Share { card: contest.cards[at], points: shares[at].kept })
}

// The nearest comes first.
pub fn withdrawn_ancestors(cards: [Card], number: Size) -> List<Card> {
  claim every db: State {
    every id: Text {
      if audit.shows_the_entries(cards, db, id) and audit.marks_the_descendants(cards) {
        result.map(it => it.number) == audit.withdrawn_ancestors(db, id, number)
      }
    }
  }

  var found = List<Card>(), at = number
  while cards[at].parent is some(parent) {
    invariant every db: State {
      every id: Text {
        if audit.shows_the_entries(cards, db, id) and audit.marks_the_descendants(cards) {
          found.map(it => it.number) + audit.withdrawn_ancestors(db, id, at)
            == audit.withdrawn_ancestors(db, id, number)
        }
      }
    }

    if cards[parent].withdrawal is not none { found.push(cards[parent]) }
    at = parent
  }

  found
}

// How points pass up a family tree. They're never saved, but are worked out from the reports each
// time, so they can't drift from them.
import ./contest { Award }
import ./family { Family }

// What one recipe has earned by its own successes and received from its remixes, and what it has
// done with that.
pub data Points { earned: Int = 0, received: Int = 0, passed_up: Int = 0, kept: Int = 0 }

spec fn Points.in_hand(self) -> Int { @earned + @received - @passed_up - @kept }

// The rule, as the brief gives it: what `recipe` keeps of some points that have reached `at`.
spec fn share_of(family: Family, recipe: Int, at: Int, points: Int) -> Int {
  decreases max(at, 0)

  if not (0 < at < family.size()) {
    return if at == recipe { points } else { 0 }
  }

  half = points / 2
  (if at == recipe { points - half } else { 0 })
    + share_of(family, recipe, family.parent_of(at), half)
}

// Returns each recipe's points. `successes` has an entry's number once for each of its successes.
pub fn tally(family: Family, successes: [Size], award: Award) -> List<Points> {
  require every entry in successes { entry < family.size() }
  claim result.size == family.size()
  claim every recipe in 0..result.size {
    result[recipe].kept == successes.sum(entry => share_of(family, recipe, entry, award))
  }

  // No points are created or lost, either in all or at any one recipe, and none is ever in debt.
  claim result.sum(it => it.kept) == award * successes.size
  claim every it in result {
    it.earned + it.received == it.passed_up + it.kept and it.kept >= 0
  }

  var totals = List.filled(family.size(), Points {})
  for done, entry in successes {
    invariant totals.size == family.size() and totals.sum(it => it.kept) == award * done
    invariant every it in totals { it.in_hand() == 0 and it.kept >= 0 }
    invariant every recipe in 0..totals.size {
      totals[recipe].kept == successes[..done].sum(it => share_of(family, recipe, it, award))
    }

    pass_up(family, entry, award, edit totals)
  }

  totals
}

fn pass_up(family: Family, entry: Size, award: Award, edit totals: List<Points>) {
  require entry < family.size() and totals.size == family.size()
  claim totals.size == family.size()
  claim every recipe in 0..totals.size {
    totals[recipe].kept == (old totals)[recipe].kept + share_of(family, recipe, entry, award)
      and totals[recipe].kept >= (old totals)[recipe].kept
      and totals[recipe].in_hand() == (old totals)[recipe].in_hand()
  }

  claim totals.sum(it => it.kept) == (old totals).sum(it => it.kept) + award

  var at = entry, points: Int = award
  totals[at].earned += points
  while at > 0 {
    invariant at < totals.size == family.size() and points >= 0
    invariant totals.sum(it => it.kept) + points == (old totals).sum(it => it.kept) + award
    invariant every recipe in 0..totals.size {
      (now, was) = (totals[recipe], (old totals)[recipe])
      now.kept + share_of(family, recipe, at, points)
          == was.kept + share_of(family, recipe, entry, award)
        and now.kept >= was.kept
        and now.in_hand() == was.in_hand() + (if recipe == at { points } else { 0 })
    }

    half = points / 2
    totals[at].passed_up += half
    totals[at].kept += points - half
    (at, points) = (family.parent_of(at), half)
    totals[at].received += points
  }

  totals[0].kept += points
}

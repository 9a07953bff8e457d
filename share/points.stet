// How points pass up a family tree. They're never saved, but are worked out from the reports each
// time, so they can't drift from them.
import ./contest { Award }
import ./family { Family }

// What one recipe has earned by its own successes and received from its remixes, and what it has
// done with that.
pub data Points { earned: Int = 0, received: Int = 0, passed_up: Int = 0, kept: Int = 0 }

spec fn Points.in_hand(self) -> Int { @earned + @received - @passed_up - @kept }

// The rule, as the brief gives it: what `recipe` keeps of some points that have reached `at`.
pub spec fn share_of(family: Family, recipe: Int, at: Int, points: Int) -> Int {
  decreases max(at, 0)

  if not (0 < at < family.size()) {
    return if at == recipe { points } else { 0 }
  }

  half = points / 2
  (if at == recipe { points - half } else { 0 })
    + share_of(family, recipe, family.parent_of(at), half)
}

// What `recipe` passes to its parent, of some points that have reached `at`.
pub spec fn passed_up_by(family: Family, recipe: Int, at: Int, points: Int) -> Int {
  decreases max(at, 0)

  if not (0 < at < family.size()) { return 0 }
  half = points / 2
  (if at == recipe { half } else { 0 }) + passed_up_by(family, recipe, family.parent_of(at), half)
}

// What the remixes of `recipe` have passed up between them.
pub spec fn from_remixes(family: Family, totals: [Points], recipe: Int) -> Int {
  range_list(0, totals.size).sum(entry => passed_between(family, totals, entry, recipe))
}

spec fn passed_between(family: Family, totals: [Points], entry: Int, parent: Int) -> Int {
  is_remix = 0 < entry < min(family.size(), totals.size) and family.parent_of(entry) == parent
  if is_remix { totals[entry].passed_up } else { 0 }
}

// Returns each recipe's points. `successes` has an entry's number once for each of its successes.
pub fn tally(family: Family, successes: [Size], award: Award) -> List<Points> {
  require every entry in successes { entry < family.size() }
  claim result.size == family.size()
  claim every recipe in 0..result.size {
    result[recipe].kept == successes.sum(entry => share_of(family, recipe, entry, award))
  }

  // A recipe earns by its own successes alone, passes up half of each amount that reaches it, and
  // receives just what its remixes pass up.
  claim every recipe, it in result {
    it.earned == award * successes.count(entry => entry == recipe)
      and it.passed_up == successes.sum(entry => passed_up_by(family, recipe, entry, award))
      and it.received == from_remixes(family, result, recipe)
  }

  // No points are created or lost, either in all or at any one recipe, and none is ever in debt.
  claim result.sum(it => it.kept) == award * successes.size
  claim result.sum(it => it.earned) == award * successes.size
  claim every it in result {
    it.earned + it.received == it.passed_up + it.kept and it.kept >= 0
  }

  // A remix never costs its parent anything, and no recipe gives away more than it keeps.
  claim every it in result { it.received >= 0 and 0 <= it.passed_up <= it.kept }

  var totals = List.filled(family.size(), Points {})
  for done, entry in successes {
    invariant totals.size == family.size() and totals.sum(it => it.kept) == award * done
    invariant totals.sum(it => it.earned) == award * done and branches_add_up(family, totals)
    invariant every it in totals { it.in_hand() == 0 and it.kept >= 0 }
    invariant every recipe in 0..totals.size {
      totals[recipe].kept == successes[..done].sum(it => share_of(family, recipe, it, award))
    }

    invariant every recipe, it in totals {
      it.earned == award * successes[..done].count(at => at == recipe)
        and it.passed_up == successes[..done].sum(at => passed_up_by(family, recipe, at, award))
    }

    pass_up(family, entry, award, edit totals)
  }

  totals
}

spec fn branches_add_up(family: Family, totals: [Points]) -> Bool {
  every recipe, it in totals {
    it.received == from_remixes(family, totals, recipe)
      and it.received >= 0
      and 0 <= it.passed_up <= it.kept
  }
}

fn pass_up(family: Family, entry: Size, award: Award, edit totals: List<Points>) {
  require entry < family.size() and totals.size == family.size()
  proved require branches_add_up(family, totals)
  claim totals.size == family.size() and branches_add_up(family, totals)
  claim every recipe, now in totals {
    was = (old totals)[recipe]
    now.earned == was.earned + (if recipe == entry { award } else { 0 })
      and now.passed_up == was.passed_up + passed_up_by(family, recipe, entry, award)
  }

  claim every recipe in 0..totals.size {
    totals[recipe].kept == (old totals)[recipe].kept + share_of(family, recipe, entry, award)
      and totals[recipe].kept >= (old totals)[recipe].kept
      and totals[recipe].in_hand() == (old totals)[recipe].in_hand()
  }

  claim totals.sum(it => it.kept) == (old totals).sum(it => it.kept) + award
  claim totals.sum(it => it.earned) == (old totals).sum(it => it.earned) + award

  var at = entry, points: Int = award
  totals[at].earned += points
  while at > 0 {
    invariant at < totals.size == family.size() and points >= 0 and branches_add_up(family, totals)
    invariant totals.sum(it => it.earned) == (old totals).sum(it => it.earned) + award
    invariant totals.sum(it => it.kept) + points == (old totals).sum(it => it.kept) + award
    invariant every recipe in 0..totals.size {
      (now, was) = (totals[recipe], (old totals)[recipe])
      now.kept + share_of(family, recipe, at, points)
          == was.kept + share_of(family, recipe, entry, award)
        and now.kept >= was.kept
        and now.in_hand() == was.in_hand() + (if recipe == at { points } else { 0 })
    }

    invariant every recipe, now in totals {
      was = (old totals)[recipe]
      now.earned == was.earned + (if recipe == entry { award } else { 0 })
        and now.passed_up + passed_up_by(family, recipe, at, points)
          == was.passed_up + passed_up_by(family, recipe, entry, award)
    }

    spec (earlier, child) = (totals, at)
    half = points / 2
    totals[at].passed_up += half
    totals[at].kept += points - half
    (at, points) = (family.parent_of(at), half)
    totals[at].received += points

    // Only one branch has changed, so only its parent's sum has.
    prove every recipe in 0..totals.size {
      from_remixes(family, totals, recipe)
        == from_remixes(family, earlier, recipe) + (if recipe == at { half } else { 0 })
    } by {
      sum_differs_at(
        range_list(0, totals.size),
        child,
        it => passed_between(family, totals, it, recipe),
        it => passed_between(family, earlier, it, recipe),
      )
    }
  }

  totals[0].kept += points
}

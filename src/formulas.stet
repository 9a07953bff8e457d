// A recipe's formula isn't saved, but is worked out from the changes along its line.
import unicode
import ../share/glaze { Formula }
import ../share/likeness { Reader, is_same_glaze }
import ../share/repeats { lists_each_once }
import ../share/tweak { Keyed, Tweak }
import ./state { State }

// The starting recipe has the host's formula, and an entry has its parent's with its one change.
pub spec fn formula_at(db: State, id: Str, number: Size) -> Keyed? {
  decreases number

  if number == 0 { return keyed(db.challenges.row(id)?.formula) }
  entry = try db.entries.row((id, number))
  if entry.parent >= number { return none }
  entry.tweak.try_on(try formula_at(db, id, entry.parent))
}

// A recursive spec can only call code whose result is optional.
fn keyed(formula: Formula?) -> Keyed? { Keyed(try formula) }

// Returns none if there's no such recipe, or if its line is broken, which `State.invariants` rules
// out. A line can be any length, so this doesn't recurse.
pub fn work_out(db: State, id: Str, number: Size) -> Keyed? {
  claim identical(result, formula_at(db, id, number))

  // Other people's saves wait for this, and finding a name's key is its slowest step.
  claim unicode.name_key.calls.size <= glaze.max_materials + 2 * number

  var line = List<Tweak>(), at = number
  while at > 0 {
    invariant identical(formula_at(db, id, number), after_changes(formula_at(db, id, at), line))
    invariant line.size + at <= number

    entry = try db.entries.get((id, at))
    if entry.parent >= at { return none }
    at = entry.parent
    line.push(entry.tweak)
  }

  var formula = try keyed(db.challenges.get(id)?.formula)
  for left, change in reverse line {
    invariant identical(formula_at(db, id, number), after_changes(formula, line[..left]))
    invariant unicode.name_key.calls.size <= glaze.max_materials + 2 * (line.size - left)

    formula = try change.try_on(formula)
  }

  formula
}

// The last change in `line` is made first.
spec fn after_changes(start: Keyed?, line: [Tweak]) -> Keyed? {
  change = line.last() else return start
  after_changes(change.try_on(try start), line[..line.size - 1])
}

// Returns each of a challenge's formulas, by number, or none if one is missing. This makes each
// change just once.
pub fn work_out_all(db: State, id: Str) -> List<Keyed>? {
  claim if result is some(formulas) {
    formulas.size == db.entries.count_under(id) + 1
      and every at, formula in formulas { identical(formula_at(db, id, at), some(formula)) }
  }

  var formulas: List<Keyed> = [try keyed(db.challenges.get(id)?.formula)]
  for number in 1..=db.entries.count_under(id) {
    invariant formulas.size == number
    invariant every at, formula in formulas { identical(formula_at(db, id, at), some(formula)) }

    entry = try db.entries.get((id, number))
    parent = try formulas.get(entry.parent)
    formulas.push(try entry.tweak.try_on(parent))
  }

  formulas
}

// Returns the number of the challenge's first recipe that's the same glaze, if there is one.
pub fn earliest_match(db: State, id: Str, formula: Formula) -> Size? {
  claim is_new_before(db, id, formula, result else db.entries.count_under(id) + 1)
  claim if result is some(number) {
    formula_at(db, id, number) is some(it) and is_same_glaze(it.formula, formula)
  }

  recipes = work_out_all(db, id) else panic("every saved recipe has a formula")
  var reader = Reader()
  for number, recipe in recipes {
    // No recipe so far has matched, so the first that does is the earliest.
    invariant is_new_before(db, id, formula, number)

    if reader.are_same(recipe.formula, formula) { return number }
  }

  none
}

// Whether this recipe is another glaze than each one before it in its challenge.
pub spec fn is_original(db: State, id: Str, number: Size) -> Bool {
  opaque

  formula_at(db, id, number) is some(it) and is_new_before(db, id, it.formula, number)
}

pub spec fn is_new_before(db: State, id: Str, formula: Formula, number: Int) -> Bool {
  every earlier: Size {
    if earlier < number {
      formula_at(db, id, earlier) is some(it) and not is_same_glaze(it.formula, formula)
    }
  }
}

// No line of changes, however long, lists a material twice.
pub proof fn materials_stay_distinct(db: State, id: Str, number: Size) {
  require db.challenges.row(id) is some(challenge)
    and lists_each_once(challenge.formula.ingredients)
  claim if formula_at(db, id, number) is some(it) { lists_each_once(it.formula.ingredients) }
  decreases number

  if db.entries.row((id, number)) is some(entry) and entry.parent < number {
    materials_stay_distinct(db, id, entry.parent)
  }
}

// A new entry leaves the formula of each earlier recipe as it was.
pub proof fn earlier_formulas_stand(
  before: State,
  after: State,
  id: Str,
  added: Size,
  number: Size,
) {
  require identical(after.challenges, before.challenges) and number < added
  require after.entries.differs_only_at(before.entries, (id, added))
  claim identical(formula_at(after, id, number), formula_at(before, id, number))
  decreases number

  if before.entries.row((id, number)) is some(entry) and entry.parent < number {
    earlier_formulas_stand(before, after, id, added, entry.parent)
  }
}

// The single change that an entry makes to its parent. An entry saves only this, and its formula is
// worked out from it, so there's no way to slip in a second change.
import unicode
import ./glaze { Atmosphere, Cone, Formula, Ingredient, Material, Sentence }
import ./likeness { Reader, is_same_glaze }
import ./repeats { all_read_apart, lists_each_once }
import ./words { is_same_in_saved_recipes, reads_alike }

pub data Swap { material: Material, replacement: Material }

pub type Tweak =
  | add(Ingredient)
  | adjust(Ingredient)
  | swap(Swap)
  | remove(Material)
  | cone(Cone)
  | atmosphere(Atmosphere)
  | application(Sentence)
  | schedule(Sentence)

// Why a tweak can't be made to a formula.
pub type Misfit =
  | already_there(Text)
  | not_there(Text)
  | too_many
  | last_material
  | only_material
  | no_change

pub fn Misfit.reason(self) -> Text {
  match self {
    :already_there(material) => "{material} is already in this recipe."
    :not_there(material) => "{material} isn't in this recipe."
    :too_many => "A recipe can't have more than {glaze.max_materials} materials."
    :last_material => "A recipe needs at least one material."
    :only_material => "With only one material, any amount makes the same glaze."
    :no_change => "That leaves the recipe as it is. Change one thing."
  }
}

// A formula, with the key by which each of its materials is compared. A key is slow to find, so a
// remix shares its parent's.
pub type Keyed { pub readonly formula: Formula, keys: List<Frozen<Text>> }
  claim @keys.size == @formula.ingredients.size
  claim every i, line in @formula.ingredients { @keys[i].value == unicode.name_key(line.material) }

pub fn Keyed.new(formula: Formula) -> Keyed {
  claim identical(result.formula, formula)

  var keys = List<Frozen<Text>>()
  for line in formula.ingredients { keys.push(key_of(line.material)) }
  Keyed { formula, keys }
}

fn key_of(material: Str) -> Frozen<Text> { Frozen.of(unicode.name_key(material)) }

// Returns the formula that this makes of `parent`, or fails with a Misfit.
pub fn Tweak.applied_to(self, parent: Keyed) -> Keyed {
  spec was = parent.formula

  // Exactly one part of the formula changes. If that's the materials, it's just one line of them.
  claim if succeeds { parts_changed(was, result.formula) == 1 }
  claim if succeeds {
    is_within_a_line(was.ingredients, result.formula.ingredients)
  }

  // It's the change that was asked for, and it's only refused if it doesn't fit.
  claim if succeeds { @was_made(was, result.formula) }
  claim succeeds == @fits(was)
  claim if succeeds and lists_each_once(was.ingredients) {
    lists_each_once(result.formula.ingredients)
  }

  lines = parent.formula.ingredients
  var child = copy parent.formula, keys = copy parent.keys
  match self {
    :add(line) => {
      keys.push(parent.key_if_absent(line.material))
      if lines.size == glaze.max_materials { fail Misfit.too_many }
      child.ingredients = copy lines + [line]
    }
    :adjust(line) => child.ingredients[parent.position_of(line.material)].amount = line.amount
    :swap(swap) => {
      at = parent.position_of(swap.material)
      keys[at] = parent.key_if_absent(swap.replacement)
      child.ingredients[at].material = swap.replacement
    }
    :remove(material) => {
      at = parent.position_of(material)
      if lines.size == 1 { fail Misfit.last_material }
      keys.remove(at)
      child.ingredients = lines[..at] + lines[at + 1..]
    }
    :cone(cone) => child.cone = cone
    :atmosphere(atmosphere) => child.atmosphere = atmosphere
    :application(application) => child.application = application
    :schedule(schedule) => child.schedule = schedule
  }

  if child == parent.formula { fail Misfit.no_change }
  Keyed { formula: child, keys }
}

// Like `applied_to`, for a new entry, whose change also has to be one that a tester would notice.
// Some saved ones aren't, so `applied_to` has to go on allowing them.
pub fn Tweak.entered_on(self, parent: Keyed) -> Keyed {
  spec was = parent.formula
  claim if succeeds { identical(@try_on(parent), some(result)) }

  // Nobody gets points for a copy of their parent, or has a tester weigh out one material twice.
  claim if succeeds { not is_same_glaze(was, result.formula) }
  claim if succeeds { not @brings_a_lookalike(was.ingredients) }
  claim if succeeds and all_read_apart(was.ingredients) {
    all_read_apart(result.formula.ingredients)
  }

  // A change that fits is refused for no other reason.
  claim if fails and @try_on(parent) is some(child) {
    is_same_glaze(was, child.formula) or @brings_a_lookalike(was.ingredients)
  }

  child = @applied_to(parent)
  match self {
    :add(line) => check_reads_as_new(line.material, parent.formula.ingredients)
    :swap(swap) => check_reads_as_new(swap.replacement, parent.formula.ingredients)
    else => {}
  }

  var reader = Reader()
  if reader.are_same(parent.formula, child.formula) {
    fail if self is :adjust(_) { Misfit.only_material } else { Misfit.no_change }
  }

  child
}

fn check_reads_as_new(material: Str, lines: [Ingredient]) {
  if lines.any(line => reads_alike(line.material, material)) { fail Misfit.already_there(material) }
}

spec fn Tweak.brings_a_lookalike(self, lines: [Ingredient]) -> Bool {
  match self {
    :add(line) => lines.any(it => reads_alike(it.material, line.material))
    :swap(swap) => lines.any(it => reads_alike(it.material, swap.replacement))
    else => false
  }
}

pub fn Tweak.try_on(self, parent: Keyed) -> Keyed? {
  @applied_to(parent) catch _ { return none }
}

// Whether this can be made to `parent`, and would change something.
pub spec fn Tweak.fits(self, parent: Formula) -> Bool {
  lines = parent.ingredients
  match self {
    :add(line) => line_for(lines, line.material) is none and lines.size < 30
    :adjust(line) => line_for(lines, line.material) is some(at) and lines[at].amount != line.amount
    :swap(swap) =>
      line_for(lines, swap.material) is not none and line_for(lines, swap.replacement) is none
    :remove(material) => line_for(lines, material) is not none and lines.size > 1
    :cone(cone) => cone != parent.cone
    :atmosphere(atmosphere) => atmosphere != parent.atmosphere
    :application(application) => application != parent.application
    :schedule(schedule) => schedule != parent.schedule
  }
}

// Whether the part of `child` that this is about is just what it asks for.
spec fn Tweak.was_made(self, parent: Formula, child: Formula) -> Bool {
  (was, now) = (parent.ingredients, child.ingredients)
  match self {
    :add(line) => now == was + [line]
    :adjust(line) => line_for(was, line.material) is some(at)
      and now == was.with_item_at(at, Ingredient { ..was[at], amount: line.amount })
    :swap(swap) => line_for(was, swap.material) is some(at)
      and now == was.with_item_at(at, Ingredient { ..was[at], material: swap.replacement })
    :remove(material) => line_for(was, material) is some(at) and now == was.without(at)
    :cone(cone) => child.cone == cone
    :atmosphere(atmosphere) => child.atmosphere == atmosphere
    :application(application) => child.application == application
    :schedule(schedule) => child.schedule == schedule
  }
}

spec fn line_for(lines: [Ingredient], material: Str) -> Size? {
  lines.find_where(line => is_same_in_saved_recipes(line.material, material))
}

spec fn parts_changed(a: Formula, b: Formula) -> Int {
  Int(a.ingredients != b.ingredients)
    + Int(a.cone != b.cone)
    + Int(a.atmosphere != b.atmosphere)
    + Int(a.application != b.application)
    + Int(a.schedule != b.schedule)
}

spec fn is_within_a_line(a: [Ingredient], b: [Ingredient]) -> Bool {
  is_appended = b.size == a.size + 1 and b[..a.size] == a
  is_appended or any at in 0..a.size {
    is_removed = b == a[..at] + a[at + 1..]
    is_edited = b.size == a.size and every i in 0..a.size { i == at or b[i] == a[i] }
    is_removed or is_edited
  }
}

pub fn Keyed.position_of(self, material: Str) -> Size {
  wanted = key_of(material)
  @keys.find_where(key => key.value == wanted.value) else fail Misfit.not_there(material)
}

fn Keyed.key_if_absent(self, material: Str) -> Frozen<Text> {
  added = key_of(material)
  if @keys.any(key => key.value == added.value) { fail Misfit.already_there(material) }
  added
}

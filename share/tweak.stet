// The single change that an entry makes to its parent. An entry saves only this, and its formula is
// worked out from it, so there's no way to slip in a second change.
import unicode
import ./glaze {
  Atmosphere, Cone, Formula, Ingredient, Ingredients, Material, Sentence, is_same_material,
  lists_each_once, weight_text,
}

pub data Swap { material: Material, replacement: Material }

pub type Tweak =
  | add(Ingredient)
  | adjust(Ingredient)
  | swap(Swap)
  | remove(Material)
  | cone(Cone)
  | atmosphere(Atmosphere)
  | application(Sentence)
  | schedule(Sentence)

// Why a tweak can't be made to a formula.
pub type Misfit = already_there(Text) | not_there(Text) | too_many | last_material | no_change

pub fn Misfit.reason(self) -> Text {
  match self {
    :already_there(material) => "{material} is already in this recipe."
    :not_there(material) => "{material} isn't in this recipe."
    :too_many => "A recipe can't have more than {glaze.max_materials} materials."
    :last_material => "A recipe needs at least one material."
    :no_change => "That leaves the recipe as it is. Change one thing."
  }
}

// Returns the formula that this makes of `parent`, or fails with a Misfit.
pub fn Tweak.applied_to(self, parent: Formula) -> Formula {
  // Exactly one part of the formula changes. If that's the materials, it's just one line of them.
  claim if succeeds { parts_changed(parent, result) == 1 }
  claim if succeeds { is_within_a_line(parent.ingredients, result.ingredients) }

  // It's the change that was asked for, and it's only refused if it doesn't fit.
  claim if succeeds { @was_made(parent, result) }
  claim succeeds == @fits(parent)
  claim if succeeds and lists_each_once(parent.ingredients) { lists_each_once(result.ingredients) }

  var child = copy parent
  match self {
    :add(ingredient) => child.ingredients = with_added(copy parent.ingredients, ingredient)
    :adjust(ingredient) => child.ingredients = with_adjusted(copy parent.ingredients, ingredient)
    :swap(swap) => child.ingredients = with_swapped(copy parent.ingredients, swap)
    :remove(material) => child.ingredients = without(parent.ingredients, material)
    :cone(cone) => child.cone = cone
    :atmosphere(atmosphere) => child.atmosphere = atmosphere
    :application(application) => child.application = application
    :schedule(schedule) => child.schedule = schedule
  }

  if child == parent { fail Misfit.no_change }
  child
}

// Like `applied_to`, for a new entry, which can't just retype its parent's words with other
// capitals or a stray space. Such entries were once accepted, so `applied_to` has to go on allowing
// them.
pub fn Tweak.entered_on(self, parent: Formula) -> Formula {
  claim succeeds == (@fits(parent) and not @only_retypes(parent))
  claim if succeeds { identical(@try_on(parent), some(result)) }

  if @only_retypes(parent) { fail Misfit.no_change }
  @applied_to(parent)
}

fn Tweak.only_retypes(self, parent: Formula) -> Bool {
  match self {
    :application(words) => unicode.name_key(words) == unicode.name_key(parent.application)
    :schedule(words) => unicode.name_key(words) == unicode.name_key(parent.schedule)
    else => false
  }
}

pub fn Tweak.try_on(self, parent: Formula) -> Formula? {
  @applied_to(parent) catch _ { return none }
}

// Whether this can be made to `parent`, and would change something.
pub spec fn Tweak.fits(self, parent: Formula) -> Bool {
  lines = parent.ingredients
  match self {
    :add(line) => line_for(lines, line.material) is none and lines.size < 30
    :adjust(line) => line_for(lines, line.material) is some(at) and lines[at].amount != line.amount
    :swap(swap) =>
      line_for(lines, swap.material) is not none and line_for(lines, swap.replacement) is none
    :remove(material) => line_for(lines, material) is not none and lines.size > 1
    :cone(cone) => cone != parent.cone
    :atmosphere(atmosphere) => atmosphere != parent.atmosphere
    :application(application) => application != parent.application
    :schedule(schedule) => schedule != parent.schedule
  }
}

// Whether the part of `child` that this is about is just what it asks for.
spec fn Tweak.was_made(self, parent: Formula, child: Formula) -> Bool {
  (was, now) = (parent.ingredients, child.ingredients)
  match self {
    :add(line) => now == was + [line]
    :adjust(line) => line_for(was, line.material) is some(at)
      and now == was.with_item_at(at, Ingredient { ..was[at], amount: line.amount })
    :swap(swap) => line_for(was, swap.material) is some(at)
      and now == was.with_item_at(at, Ingredient { ..was[at], material: swap.replacement })
    :remove(material) => line_for(was, material) is some(at) and now == was.without(at)
    :cone(cone) => child.cone == cone
    :atmosphere(atmosphere) => child.atmosphere == atmosphere
    :application(application) => child.application == application
    :schedule(schedule) => child.schedule == schedule
  }
}

spec fn line_for(lines: [Ingredient], material: Str) -> Size? {
  lines.find_where(line => is_same_material(line.material, material))
}

spec fn parts_changed(a: Formula, b: Formula) -> Int {
  Int(a.ingredients != b.ingredients)
    + Int(a.cone != b.cone)
    + Int(a.atmosphere != b.atmosphere)
    + Int(a.application != b.application)
    + Int(a.schedule != b.schedule)
}

spec fn is_within_a_line(a: [Ingredient], b: [Ingredient]) -> Bool {
  is_appended = b.size == a.size + 1 and b[..a.size] == a
  is_appended or any at in 0..a.size {
    is_removed = b == a[..at] + a[at + 1..]
    is_edited = b.size == a.size and every i in 0..a.size { i == at or b[i] == a[i] }
    is_removed or is_edited
  }
}

fn with_added(take lines: Ingredients, ingredient: Ingredient) -> Ingredients {
  check_absent(lines, ingredient.material)
  if lines.size == glaze.max_materials { fail Misfit.too_many }
  lines + [ingredient]
}

fn with_adjusted(take lines: Ingredients, ingredient: Ingredient) -> Ingredients {
  at = position_of(lines, ingredient.material)
  lines[at].amount = ingredient.amount
  lines
}

fn with_swapped(take lines: Ingredients, swap: Swap) -> Ingredients {
  at = position_of(lines, swap.material)
  check_absent(lines, swap.replacement)
  lines[at].material = swap.replacement
  lines
}

fn without(lines: Ingredients, material: Str) -> Ingredients {
  at = position_of(lines, material)
  if lines.size == 1 { fail Misfit.last_material }
  lines[..at] + lines[at + 1..]
}

fn position_of(lines: [Ingredient], material: Str) -> Size {
  lines.find_where(line => is_same_material(line.material, material))
    else fail Misfit.not_there(material)
}

fn check_absent(lines: [Ingredient], material: Str) {
  if lines.any(line => is_same_material(line.material, material)) {
    fail Misfit.already_there(material)
  }
}

// Says what changes, in a few words, as in "Silica 30 → 25".
pub fn Tweak.summary(self, parent: Formula) -> Text {
  match self {
    :add(line) => "Add {weight_text(line.amount)} {line.material}"
    :adjust(line) => {
      was = parent.ingredients.first_where(it => is_same_material(it.material, line.material))
        else panic("only a change that fits is summed up")
      "{was.material} {weight_text(was.amount)} → {weight_text(line.amount)}"
    }
    :swap(swap) => "{swap.material} → {swap.replacement}"
    :remove(material) => "Leave out {material}"
    :cone(cone) => "Cone {glaze.cone_text(parent.cone)} → {glaze.cone_text(cone)}"
    :atmosphere(atmosphere) => "Fire in {atmosphere.name}"
    :application(application) => "Application: {application}"
    :schedule(schedule) => "Schedule: {schedule}"
  }
}

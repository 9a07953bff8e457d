// What a glaze is made of, how it's fired, and how it's meant to look.
import colors { Color }
import unicode

// A form shows the message that follows each `where`.
pub type Name = Text
  where not it.is_blank() and it.char_count() <= 60, "Enter a name of up to 60 characters."

pub type Material = Text
  where not it.is_blank() and it.char_count() <= 60, "Name a material, in up to 60 characters."

pub type Sentence = Text
  where not it.is_blank() and it.char_count() <= 240, "Describe it in up to 240 characters."

pub type Notes = Text where it.char_count() <= 2_000, "Keep this to 2,000 characters."

// Recipes are in parts by weight, and needn't add up to 100.
pub type Weight = Decimal(2)
pub type Amount = Weight where 0 < it <= 10_000, "Enter an amount from 0.01 to 10,000."

// The whole dry weight of a batch.
pub type Grams = Int where 1 <= it <= 100_000, "Enter from 1 to 100,000 grams."

pub fn weight_text(weight: Weight) -> Text { weight.text().without_trailing_zeros() }

pub data Ingredient { material: Material, amount: Amount }

pub const max_materials = 30

pub type Ingredients = List<Ingredient>
  where 1 <= it.size <= max_materials, "A recipe needs from 1 to 30 materials."

// An Orton cone. The cooler ones, which are written with a leading zero, are negative here, so that
// cones sort by heat.
pub type Cone = Int where -10 <= it <= 14 and it != 0, "Choose a cone from 010 to 14."

pub fn cone_text(cone: Cone) -> Text {
  if cone < 0 { "0{-cone}" } else { "{cone}" }
}

pub type Atmosphere = oxidation | reduction | wood | soda | salt | raku

pub fn firing_text(cone: Cone, atmosphere: Atmosphere) -> Text {
  "Cone {cone_text(cone)} {atmosphere.name}"
}

// All that someone needs in order to make a glaze.
pub data Formula {
  ingredients: Ingredients,
  cone: Cone,
  atmosphere: Atmosphere,
  application: Sentence,
  schedule: Sentence,
}

pub fn Formula.firing_text(self) -> Text { firing_text(@cone, @atmosphere) }

pub fn is_same_material(a: Str, b: Str) -> Bool { unicode.name_key(a) == unicode.name_key(b) }

pub spec fn lists_each_once(lines: [Ingredient]) -> Bool {
  every j in 0..lines.size {
    every i in 0..j { not is_same_material(lines[i].material, lines[j].material) }
  }
}

pub fn Formula.repeated_material(self) -> Text? {
  claim if result is none { lists_each_once(@ingredients) }
  claim if result is some(material) {
    any j in 0..@ingredients.size {
      @ingredients[j].material == material and any i in 0..j {
        unicode.name_key(@ingredients[i].material) == unicode.name_key(material)
      }
    }
  }

  var seen = Set<Text>()
  for done, ingredient in @ingredients {
    invariant lists_each_once(@ingredients[..done])
    invariant every i in 0..done { seen.has(unicode.name_key(@ingredients[i].material)) }
    invariant every key in seen {
      any i in 0..done { unicode.name_key(@ingredients[i].material) == key }
    }

    if not seen.add(unicode.name_key(ingredient.material)) { return ingredient.material }
  }

  none
}

// ## What a tester can tell apart
// New recipes are held to these. Saved ones may not meet them.

// What's left of some words without their capitals, their spacing and whatever doesn't show. Only
// a space between two digits stays, since "1 1/2" isn't "11/2".
pub fn as_read(words: Str) -> Text {
  var joined = "", follows_digit = false
  for word in unicode.words(as_shown(words)) {
    (first_digits, _) = unicode.split_prefix_where(word, unicode.is_digit)
    (_, last_digits) = unicode.split_suffix_where(word, unicode.is_digit)
    if follows_digit and not first_digits.is_empty() { joined.add(" ") }
    joined.add(word)
    follows_digit = not last_digits.is_empty()
  }

  unicode.name_key(joined)
}

// A name is put in alphabetical order by this, which keeps its words apart.
pub fn as_listed(name: Str) -> Text { unicode.name_key(unicode.words(as_shown(name)).join(" ")) }

fn as_shown(words: Str) -> Text { unicode.split_where(words, c => is_invisible(c)).join("") }

fn is_invisible(c: Char) -> Bool {
  unicode.is_default_ignorable(c) or (unicode.category(c) is :control and not c.is_space())
}

pub fn reads_alike(a: Str, b: Str) -> Bool { a == b or as_read(a) == as_read(b) }

pub spec fn all_read_apart(lines: [Ingredient]) -> Bool {
  every j in 0..lines.size {
    every i in 0..j { not reads_alike(lines[i].material, lines[j].material) }
  }
}

pub fn Formula.lookalike_material(self) -> Text? {
  claim if result is none { all_read_apart(@ingredients) }
  claim if result is some(material) {
    any j in 0..@ingredients.size {
      @ingredients[j].material == material
        and any i in 0..j { as_read(@ingredients[i].material) == as_read(material) }
    }
  }

  var seen = List<Text>()
  for done, line in @ingredients {
    invariant all_read_apart(@ingredients[..done]) and seen.size == done
    invariant every i in 0..done { seen[i] == as_read(@ingredients[i].material) }

    words = as_read(line.material)
    if seen.has(words) { return line.material }
    seen.push(words)
  }

  none
}

// Whether a tester would weigh out, apply and fire these two in just the same way.
pub spec fn is_same_glaze(a: Formula, b: Formula) -> Bool {
  opaque

  is_same_batch(a.ingredients, b.ingredients)
    and a.cone == b.cone
    and a.atmosphere == b.atmosphere
    and reading_of(a.application) == reading_of(b.application)
    and reading_of(a.schedule) == reading_of(b.schedule)
}

// Each material has the same share of both, whatever their order or their totals.
pub spec fn is_same_batch(ours: [Ingredient], theirs: [Ingredient]) -> Bool {
  every reading: Text {
    parts_of(ours, reading) * theirs.sum(line => line.amount.units)
      == parts_of(theirs, reading) * ours.sum(line => line.amount.units)
  }
}

// A saved recipe may have a material on several lines, which only read alike.
pub spec fn parts_of(lines: [Ingredient], reading: Str) -> Int {
  lines.sum(line => if reading_of(line.material) == reading { line.amount.units } else { 0 })
}

// A spec's sum can only call code whose result is optional.
pub fn reading_of(words: Str) -> Text? { as_read(words) }

// ## How it looks

pub type Surface = glossy | satin | matte | speckled | crackle | crystalline | runny

// What a recipe is called, and what its author says that it does. Its tile is drawn from the color
// and the surface.
pub data Promise { name: Name, effect: Sentence, color: Color, surface: Surface }

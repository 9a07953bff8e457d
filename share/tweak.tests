import random
import ./glaze { Amount, celadon, weight_text }

pub fn adding(material: Material, amount: Amount = 2) -> Tweak {
  :add(Ingredient { material, amount })
}

fn base() -> Keyed { Keyed(celadon()) }

fn materials_after(tweak: Tweak) -> Text {
  child = tweak.applied_to(base()) catch misfit { return misfit.reason() }
  child.formula.ingredients.map(line => "{line.material} {weight_text(line.amount)}").join(", ")
}

test "a change to the materials touches one line" {
  expect materials_after(adding("Rutile", 0.5))
    == "Feldspar 40, Silica 30, Whiting 20, Kaolin 10, Rutile 0.5"
  expect materials_after(:adjust(Ingredient { material: "silica", amount: 25 }))
    == "Feldspar 40, Silica 25, Whiting 20, Kaolin 10"
  expect materials_after(:swap(Swap { material: "Whiting", replacement: "Talc" }))
    == "Feldspar 40, Silica 30, Talc 20, Kaolin 10"
  expect materials_after(:remove("Silica")) == "Feldspar 40, Whiting 20, Kaolin 10"
}

test "a change to the method touches just that part" {
  was = celadon()
  expect Tweak.cone(6).applied_to(base()).formula == Formula { ..was, cone: 6 }
  expect Tweak.atmosphere(:soda).applied_to(base()).formula == Formula { ..was, atmosphere: :soda }
  expect Tweak.application("Spray").applied_to(base()).formula
    == Formula { ..was, application: "Spray" }
  expect Tweak.schedule("Slow").applied_to(base()).formula == Formula { ..was, schedule: "Slow" }
}

test "a change that doesn't fit is explained" {
  expect materials_after(adding("KAOLIN")) == "KAOLIN is already in this recipe."
  expect materials_after(:remove("Talc")) == "Talc isn't in this recipe."
  expect materials_after(:swap(Swap { material: "Whiting", replacement: "Silica" }))
    == "Silica is already in this recipe."

  same = each(Tweak.cone(10), Tweak.adjust(Ingredient { material: "Silica", amount: 30 }))
  expect same.applied_to(base()) fails :no_change
}

test "retyped words are refused in a new entry, but a saved one still has its formula" {
  retyped = each(Tweak.application("One dip "), Tweak.schedule("NATURAL cooling"))
  expect retyped.entered_on(base()) fails :no_change
  expect retyped.try_on(base()) is not none
}

test "a recipe keeps from 1 to 30 materials" {
  var full = base(), bare = base()
  for number in 5..=30 { full = adding("Stain {number}").applied_to(full) }
  expect adding("Rutile").applied_to(full) fails :too_many

  for material in ["Feldspar", "Silica", "Whiting"] {
    bare = Tweak.remove(material).applied_to(bare)
  }

  expect Tweak.remove("Kaolin").applied_to(bare) fails :last_material
}

const spaces: [Str] = ["", " ", "  ", "\t", "\n", "\u{a0}", "\u{3000}"]
const unseen: [Str] = ["", "\u{200b}", "\u{200e}", "\u{ad}", "\u{feff}", "\u{fe0f}", "\u{7f}"]

// Retypes some words that have no digits, so that they read the same.
fn disguised(words: Str, seed: u32) -> Text {
  var dice = random.new(seed), typed = ""
  for c in words.chars {
    letter = if dice.below(2) == 0 { c } else { unicode.upper_char(c) }
    typed.add(if c == ' ' { Text(spaces[dice.below(spaces.size)]) } else { "{letter}" })
    if dice.below(8) == 0 { typed.add(spaces[dice.below(spaces.size)]) }
    if dice.below(4) == 0 { typed.add(unseen[dice.below(unseen.size)]) }
  }

  typed
}

test "however its parent's words are retyped, an entry has to bring a new one" (seed: u32) {
  parent = adding("Red iron oxide").applied_to(base())
  (iron, dip, cooling) = (
    disguised("Red iron oxide", seed),
    disguised("One dip", seed),
    disguised("Natural cooling", seed),
  )
  for (more, is_new) in [("", false), (" 2", true)] {
    tweaks: List<Tweak> = [
      adding("{iron}{more}"),
      :swap(Swap { material: "Red iron oxide", replacement: "{iron}{more}" }),
      :swap(Swap { material: "Silica", replacement: "{iron}{more}" }),
      :application("{dip}{more}"),
      :schedule("{cooling}{more}"),
    ]
    for tweak in tweaks { expect is_accepted(tweak, parent) == is_new }
  }
}

fn is_accepted(tweak: Tweak, parent: Keyed) -> Bool {
  _ = tweak.entered_on(parent) catch _ { return false }
  true
}

test "a saved entry whose material only looks new still has its formula" {
  lookalike = adding("Sil\u{ad}ica")
  expect not is_accepted(lookalike, base()) and lookalike.try_on(base()) is not none
}

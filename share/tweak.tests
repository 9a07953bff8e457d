import ./glaze { Amount, celadon }

pub fn adding(material: Material, amount: Amount = 2) -> Tweak {
  :add(Ingredient { material, amount })
}

fn base() -> Keyed { Keyed(celadon()) }

fn materials_after(tweak: Tweak) -> Text {
  child = tweak.applied_to(base()) catch misfit { return misfit.reason() }
  child.formula.ingredients.map(line => "{line.material} {weight_text(line.amount)}").join(", ")
}

test "a change to the materials touches one line" {
  expect materials_after(adding("Rutile", 0.5))
    == "Feldspar 40, Silica 30, Whiting 20, Kaolin 10, Rutile 0.5"
  expect materials_after(:adjust(Ingredient { material: "silica", amount: 25 }))
    == "Feldspar 40, Silica 25, Whiting 20, Kaolin 10"
  expect materials_after(:swap(Swap { material: "Whiting", replacement: "Talc" }))
    == "Feldspar 40, Silica 30, Talc 20, Kaolin 10"
  expect materials_after(:remove("Silica")) == "Feldspar 40, Whiting 20, Kaolin 10"
}

test "a change to the method touches just that part" {
  was = celadon()
  expect Tweak.cone(6).applied_to(base()).formula == Formula { ..was, cone: 6 }
  expect Tweak.atmosphere(:soda).applied_to(base()).formula == Formula { ..was, atmosphere: :soda }
  expect Tweak.application("Spray").applied_to(base()).formula
    == Formula { ..was, application: "Spray" }
  expect Tweak.schedule("Slow").applied_to(base()).formula == Formula { ..was, schedule: "Slow" }
}

test "a change that doesn't fit is explained" {
  expect materials_after(adding("KAOLIN")) == "KAOLIN is already in this recipe."
  expect materials_after(:remove("Talc")) == "Talc isn't in this recipe."
  expect materials_after(:swap(Swap { material: "Whiting", replacement: "Silica" }))
    == "Silica is already in this recipe."

  same = each(Tweak.cone(10), Tweak.adjust(Ingredient { material: "Silica", amount: 30 }))
  expect same.applied_to(base()) fails :no_change
}

test "retyped words are refused in a new entry, but a saved one still has its formula" {
  retyped = each(Tweak.application("One dip "), Tweak.schedule("NATURAL cooling"))
  expect retyped.entered_on(base()) fails :no_change
  expect retyped.try_on(base()) is not none
}

test "a recipe keeps from 1 to 30 materials" {
  var full = base(), bare = base()
  for number in 5..=30 { full = adding("Stain {number}").applied_to(full) }
  expect adding("Rutile").applied_to(full) fails :too_many

  for material in ["Feldspar", "Silica", "Whiting"] {
    bare = Tweak.remove(material).applied_to(bare)
  }

  expect Tweak.remove("Kaolin").applied_to(bare) fails :last_material
}

test "a summary says what the value was, and what it becomes" {
  expect adding("Rutile", 0.25).summary(base()) == "Add 0.25 Rutile"
  expect Tweak.adjust(Ingredient { material: "silica", amount: 25 }).summary(base())
    == "Silica 30 → 25"
  expect Tweak.cone(-4).summary(base()) == "Cone 10 → 04"
}

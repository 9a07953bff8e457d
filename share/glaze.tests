pub fn celadon() -> Formula {
  Formula {
    ingredients: [
      Ingredient { material: "Feldspar", amount: 40 },
      Ingredient { material: "Silica", amount: 30 },
      Ingredient { material: "Whiting", amount: 20 },
      Ingredient { material: "Kaolin", amount: 10 },
    ],
    cone: 10,
    atmosphere: :reduction,
    application: "One dip",
    schedule: "Natural cooling",
  }
}

pub fn promise_of(name: Name) -> Promise {
  Promise { name, effect: "Comes out {name}", color: colors.rgb(120, 170, 150), surface: :glossy }
}

expect cone_text(6) == "6" and cone_text(-6) == "06" and cone_text(-10) == "010"
expect weight_text(100) == "100" and weight_text(0.5) == "0.5"

test "a material is repeated even if its capitals and spaces differ" {
  var formula = celadon()
  expect formula.repeated_material() is none
  formula.ingredients = formula.ingredients + [Ingredient { material: " SILICA", amount: 1 }]
  expect formula.repeated_material() == " SILICA"
}

// The claims about materials take this function's word for which are the same.
test is_same_material {
  "Silica", " SILICA "     => true
  "Néphéline", "NÉPHÉLINE" => true
  "Frit 3134", "Frit 3124" => false
  "Iron", "Iron oxide"     => false
}

// The claims about copies take this function's word for which read alike.
test reads_alike {
  "Ball clay", " BALL \t clay\n"        => true
  "Ball clay", "Ball\u{a0}cl\u{ad}ay"   => true
  "N\u{e9}ph", "Ne\u{200b}\u{301}ph\0"  => true
  "Hold 1 5 minutes", "Hold 15 minutes" => false
  "Hold 1.5 hours", "Hold 15 hours"     => false
  "Frit 3134", "Frit 3124"              => false
}

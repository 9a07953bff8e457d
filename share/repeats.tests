import ./glaze { celadon }

test "a material is repeated even if its capitals and spaces differ" {
  lines = celadon().ingredients
  expect repeat_in_saved_recipe(lines) is none
  expect repeat_in_saved_recipe(lines + [Ingredient { material: " SILICA", amount: 1 }])
    == " SILICA"
}

test "a material that only reads alike is a repeat in a new recipe, but not in a saved one" {
  lines = celadon().ingredients + [Ingredient { material: "Sil ica", amount: 1 }]
  expect repeat_in_new_recipe(lines) == "Sil ica" and repeat_in_saved_recipe(lines) is none
}

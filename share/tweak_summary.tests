import ./glaze { Ingredient, celadon }
import ./tweak { adding }

test "a summary says what the value was, and what it becomes" {
  parent = Keyed(celadon())
  expect summary_of(adding("Rutile", 0.25), parent) == "Add 0.25 Rutile"
  expect summary_of(:adjust(Ingredient { material: "silica", amount: 25 }), parent)
    == "Silica 30 → 25"
  expect summary_of(:cone(-4), parent) == "Cone 10 → 04"
}

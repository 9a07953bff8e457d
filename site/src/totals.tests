import ../../share/glaze { Amount, Ingredient, celadon }

fn made_of(lines: [(Str, Amount)]) -> Formula {
  Formula {
    ..celadon(),
    ingredients: lines.map(((material, amount)) => Ingredient { material, amount }),
  }
}

fn listed(formulas: [Formula], size: Grams) -> List<Text> {
  totals_of(formulas, size).map(total => "{total.material} {total.grams.text()}")
}

expect listed([], 200).is_empty()

test "ties are alphabetical, whatever their capitals or accents" {
  expect listed([made_of([("Zinc", 1), ("talc", 2), ("Feldspar", 1), ("Éclat", 1), ("ash", 1)])], 6)
    == ["talc 2.00", "ash 1.00", "Éclat 1.00", "Feldspar 1.00", "Zinc 1.00"]
}

test "names that read alike are one material, spelled as where it's first met" {
  first = made_of([("ball  clay", 1), ("Frit 3134", 1)])

  // A saved recipe may have one material on two lines.
  second = made_of([("Ball clay", 1), ("Frit 3124", 2), ("Ball\u{200b} clay", 1)])
  expect listed([first, second], 100) == ["ball  clay 100.00", "Frit 3124 50.00", "Frit 3134 50.00"]
  expect listed([second, first], 100)[0] == "Ball clay 100.00"
}

test "a name that lacks a space has no total of its own" {
  glazes = ["Frit 3134", "Frit3134"].map(frit => made_of([
    (frit, 40),
    ("Kaolin", 30),
    ("Silica", 30),
    ("Rutile", 4),
  ]))
  expect listed(glazes, 100) == ["Frit 3134 76.92", "Kaolin 57.70", "Silica 57.70", "Rutile 7.68"]
}

test "ties are in order word by word" {
  expect listed([made_of([("Redart", 1), ("Red  iron oxide", 1), ("Red clay", 1)])], 3)
    == ["Red clay 1.00", "Red  iron oxide 1.00", "Redart 1.00"]
}

test "the totals are of the rounded weights, and a trace is still listed" {
  thirds = made_of([("Ash", 1), ("Clay", 1), ("Flint", 1)])
  expect listed([thirds, thirds, thirds], 100) == ["Ash 100.02", "Clay 99.99", "Flint 99.99"]
  expect listed([made_of([("Ash", 10_000), ("Cobalt", 0.01)])], 1) == ["Ash 1.00", "Cobalt 0.00"]
}

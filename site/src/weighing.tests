import ../../share/glaze { Amount, celadon }

fn grams_for(amounts: [Amount], size: Grams) -> List<Text> {
  ingredients = amounts.map(amount => Ingredient { material: "Frit", amount })
  formula = Formula { ..celadon(), ingredients }
  lines_of(formula, formula, size).filter_map(line => line.grams?.text())
}

test "the odd hundredth of a gram goes to the material that rounding cost most" {
  expect grams_for([1, 1, 1], 100) == ["33.34", "33.33", "33.33"]
  expect grams_for([1, 2], 100) == ["33.33", "66.67"]
}

test "the largest and the smallest batch are weighed, of the most lopsided recipe" {
  expect grams_for([10_000, 0.01], 100_000) == ["99999.90", "0.10"]
  expect grams_for([10_000, 0.01], 1) == ["1.00", "0.00"]
}

// What to weigh out for a batch of a recipe.
import fields
import ../../share/glaze { Formula, Grams, Ingredient, Weight, weight_text }

// A row of the table that people weigh from.
pub data Line { material: Text, parts: Weight, grams: Weight?, note: Text }

pub Line is fields.Fields

pub spec fn Line.centigrams(self) -> Int {
  if @grams is some(grams) { Int(grams.units) } else { 0 }
}

// A material of the parent's that has been left out is listed last.
pub fn lines_of(formula: Formula, parent: Formula, size: Grams?) -> List<Line> {
  spec recipe = formula.ingredients
  spec all_parts = recipe.sum(it => Int(it.amount.units))

  // The recipe's materials are listed as it has them, and there's nothing else to weigh.
  claim result.size >= recipe.size and every i, it in recipe {
    result[i].material == it.material and result[i].parts == it.amount
  }

  claim every i in recipe.size..result.size { result[i].parts == 0 and result[i].grams is none }

  // The grams add up to the batch exactly.
  claim result.sum(line => line.centigrams()) == 100 * (size else 0)

  // Each weight is less than 0.01 g from its exact share.
  claim if size is some(total) {
    every i, it in recipe {
      excess = result[i].centigrams() * all_parts - 100 * total * Int(it.amount.units)
      result[i].grams is not none and -all_parts < excess < all_parts
    }
  }

  grams = if size is some(total) { weigh_out(formula, total) } else { [] }
  var lines = List<Line>()
  for i, it in formula.ingredients {
    lines.push(Line {
      material: it.material,
      parts: it.amount,
      grams: grams.get(i),
      note: note_on(it, parent),
    })
  }

  for was in parent.ingredients {
    if formula.ingredients.any(it => it.material == was.material) { continue }
    lines.push(Line { material: was.material, parts: 0, grams: none, note: "left out" })
  }

  lines
}

fn weigh_out(formula: Formula, size: Grams) -> List<Weight> {
  Weight.units(size * 100).split_by_weights(formula.ingredients.map(it => Int(it.amount.units)))
    else panic("a recipe has a material, and every amount is positive")
}

fn note_on(ingredient: Ingredient, parent: Formula) -> Text {
  was = parent.ingredients.first_where(it => it.material == ingredient.material) else return "new"
  if was.amount == ingredient.amount { "" } else { "was {weight_text(was.amount)}" }
}

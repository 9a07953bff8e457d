// How much of each material a whole kiln load takes.
import fields
import extra/text_order
import ../../share/glaze { Formula, Grams, Weight, as_read }
import ./weighing { Line, lines_of }

// `reading` is what all of the material's spellings read as.
pub data Total { material: Text, reading: Text, grams: Weight }

pub Total is fields.Fields

// Adds up the very figures that are printed for each formula, so that the sheet agrees with itself.
pub fn totals_of(formulas: [Formula], size: Grams) -> List<Total> {
  lines = formulas.flat_map(formula => lines_of(formula, formula, size))
  add_up(lines).sorted_by(total => (-total.grams.units, text_order.sort_key(total.reading)))
}

fn add_up(lines: [Line]) -> List<Total> {
  var totals = List<Total>()
  for line in lines {
    grams = line.grams else continue
    reading = as_read(line.material)
    match totals.find_where(total => total.reading == reading) {
      some(at) => totals[at].grams += grams
      none => totals.push(Total { material: line.material, reading, grams })
    }
  }

  totals
}

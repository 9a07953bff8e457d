// How much of each material a whole kiln load takes.
import fields
import extra/text_order
import ../../share/glaze { Formula, Grams, Weight }
import ../../share/words { key_for_new_recipes, key_for_sorting, reading_of }
import ./weighing { Line, lines_of }

// `reading` is what all of the material's spellings read as.
pub data Total { material: Text, reading: Text, grams: Weight }

pub Total is fields.Fields

// Adds up the very figures that are printed for each formula, so that the sheet agrees with itself.
pub fn totals_of(formulas: [Formula], size: Grams) -> List<Total> {
  claim result.sum(total => Int(total.grams.units)) == 100 * size * formulas.size
  claim every i in 1..result.size { result[i - 1].grams >= result[i].grams }

  var lines = List<Line>()
  for done, formula in formulas {
    invariant lines.sum(line => line.centigrams()) == 100 * size * done

    lines.extend(lines_of(formula, formula, size))
  }

  add_up(lines)
    .sorted_by(total => (-total.grams.units, text_order.sort_key(key_for_sorting(total.material))))
}

fn add_up(lines: [Line]) -> List<Total> {
  claim result.sum(total => Int(total.grams.units)) == lines.sum(line => line.centigrams())

  // Each material is listed once, with what's weighed out under all of its spellings.
  claim result.all_distinct(total => total.reading)
  claim every total in result { reading_of(total.material) == total.reading }
  claim every reading: Text { total_for(result, reading) == weighed_as(lines, reading) }

  var totals = List<Total>()
  for done, line in lines {
    invariant totals.sum(total => Int(total.grams.units))
      == lines[..done].sum(it => it.centigrams())
    invariant totals.all_distinct(total => total.reading)
    invariant every total in totals { reading_of(total.material) == total.reading }
    invariant every reading: Text {
      total_for(totals, reading) == weighed_as(lines[..done], reading)
    }

    grams = line.grams else continue
    reading = key_for_new_recipes(line.material)
    match totals.find_where(total => total.reading == reading) {
      some(at) => totals[at].grams += grams
      none => totals.push(Total { material: line.material, reading, grams })
    }
  }

  totals
}

spec fn total_for(totals: [Total], reading: Str) -> Int {
  totals.sum(total => if total.reading == reading { Int(total.grams.units) } else { 0 })
}

spec fn weighed_as(lines: [Line], reading: Str) -> Int {
  lines.sum(line => if reading_of(line.material) == reading { line.centigrams() } else { 0 })
}

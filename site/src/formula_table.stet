// A formula, with what differs from its parent's marked, and what to weigh out for a batch.
import fields
import extra/data_table { column }
import ../../share/glaze { Formula, Ingredient, Weight, weight_text }

pub type Grams = Int where 1 <= it <= 100_000, "Enter from 1 to 100,000 grams."

data Line { material: Text, parts: Weight, grams: Weight?, note: Text }

Line is fields.Fields

// The grams add up to the batch exactly. A material that has been left out is listed last.
fn lines_of(formula: Formula, parent: Formula, batch: Grams?) -> List<Line> {
  weights = formula.ingredients.map(it => Int(it.amount.units))
  grams = if batch is some(total) {
    Weight.units(total * 100).split_by_weights(weights) else []
  } else {
    []
  }

  var lines = List<Line>()
  for i, it in formula.ingredients {
    lines.push(Line {
      material: it.material,
      parts: it.amount,
      grams: grams.get(i),
      note: note_on(it, parent),
    })
  }

  for was in parent.ingredients {
    if formula.ingredients.any(it => it.material == was.material) { continue }
    lines.push(Line { material: was.material, parts: 0, grams: none, note: "left out" })
  }

  lines
}

fn note_on(ingredient: Ingredient, parent: Formula) -> Text {
  was = parent.ingredients.first_where(it => it.material == ingredient.material) else return "new"
  if was.amount == ingredient.amount { "" } else { "was {weight_text(was.amount)}" }
}

pub view FormulaTable(formula: Formula, parent: Formula, batch: Grams? = none) {
  live columns = [
    column("material", "Material", sortable: false, cell_class: "wrap"),
    column("parts", "Parts", sortable: false),
    column("grams", "Grams", sortable: false, hidden: batch is none),
  ]
  live lines = lines_of(formula, parent, batch)

  // One page has room for the longest recipe.
  live table =
    data_table.table(@lines, line => line.material, @columns, data_table.Query { page_size: 50 })

  <data_table.Table table={@table} label="Materials" cards={false} class="formula">
    view cell(line, field) {
      match field {
        "material" => <span>
          {line.material} if line.note != "" { " " <span class="badge primary">{line.note}</span> }
        </span>
        "parts" => "{weight_text(line.parts)}"
        else => "{line.grams?.text() else "–"}"
      }
    }
  </data_table.Table>
  <dl class="method">
    <Detail name="Firing" value={formula.firing_text()} was={parent.firing_text()}/>
    <Detail name="Application" value={formula.application} was={parent.application}/>
    <Detail name="Schedule" value={formula.schedule} was={parent.schedule}/>
  </dl>
}

view Detail(name: Str, value: Str, was: Str) {
  <dt class="muted">{name}</dt>
  <dd>
    {value} if value != was { " " <small>"Was: {was}"</small> }
  </dd>
}

// A formula, with what differs from its parent's marked, and what to weigh out for a batch.
import extra/data_table { column }
import ../../share/clusters { breakable }
import ../../share/glaze { Formula, Grams, weight_text }
import ./weighing { lines_of }

pub view FormulaTable(formula: Formula, parent: Formula, batch: Grams? = none) {
  live columns = [
    column("material", "Material", sortable: false, cell_class: "wrap"),
    column("parts", "Parts", sortable: false),
    column("grams", "Grams", sortable: false, hidden: batch is none),
  ]
  live lines = lines_of(formula, parent, batch)

  // One page has room for the longest recipe.
  live table =
    data_table.table(@lines, line => line.material, @columns, data_table.Query { page_size: 50 })

  <data_table.Table table={@table} label="Materials" cards={false} class="formula weights">
    view cell(line, field) {
      match field {
        "material" => <span>
          {breakable(line.material)} if line.note != "" {
            " " <span class="badge primary">{line.note}</span>
          }
        </span>
        "parts" => "{weight_text(line.parts)}"
        else => "{line.grams?.text() else "–"}"
      }
    }
  </data_table.Table>
  <dl class="method">
    <Detail name="Firing" value={formula.firing_text()} was={parent.firing_text()}/>
    <Detail name="Application" value={formula.application} was={parent.application}/>
    <Detail name="Schedule" value={formula.schedule} was={parent.schedule}/>
  </dl>
}

view Detail(name: Str, value: Str, was: Str) {
  <dt class="muted">{name}</dt>
  <dd>
    {breakable(value)} if value != was { " " <small>"Was: {breakable(was)}"</small> }
  </dd>
}

pub view SafetyNote() {
  <small class="muted">
    "A success says nothing about whether a glaze is safe for food. Wear a dust mask, and fire tests on a waster."
  </small>
}

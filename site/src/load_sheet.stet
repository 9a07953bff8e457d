// What to weigh out for a kiln load, to print and take to the glaze room.
import browser
import icons { Icon }
import extra/data_table { column }
import ../../share/clusters { breakable }
import ../../share/glaze { Grams }
import ../../share/kiln
import ../../src/tiles { Contents, ShownTile }
import ./ancestor_warnings { AncestorWarnings }
import ./formula_table { FormulaTable, SafetyNote }
import ./tile_list { TileHeading, TileStatus, is_waiting }
import ./totals { totals_of }

pub view LoadSheet(load: Contents) {
  live waiting = load.tiles.filter(tile => is_waiting(tile))
  live others = load.tiles.filter(tile => not is_waiting(tile))
  live batch = load.summary.details.batch

  if @waiting.is_empty() {
    <p class="empty">"No tile is waiting, so there's nothing to weigh."</p>
  } else {
    <div class="row screen-only">
      <button class="primary" on.click={window.print()}><Icon name={icons.printer}/>"Print"</button>
    </div>
    <div class="batches">
      for tile in @waiting { <Batch tile={tile} batch={@batch}/> }
    </div>
  }
  if not @others.is_empty() {
    <div id="apart" class="card stack">
      <h2>"Not waiting, so not weighed"</h2>
      for tile in @others {
        <article class="stack"><TileHeading tile={tile}/><TileStatus tile={tile}/></article>
      }
    </div>
  }
  if not @waiting.is_empty() { <Totals waiting={@waiting} batch={@batch}/> }
}

view Batch(tile: ShownTile, batch: Grams) {
  <article class="batch card stack">
    <TileHeading tile={tile}/>
    <p class="promise">"“{tile.card.promise.effect}”"</p>
    <AncestorWarnings id={tile.challenge_id} warnings={tile.warnings}/>
    <FormulaTable formula={tile.formula} parent={tile.formula} batch={batch}/>
  </article>
}

view Totals(waiting: List<ShownTile>, batch: Grams) {
  live columns = [
    column("material", "Material", sortable: false, cell_class: "wrap"),
    column("grams", "Grams", sortable: false),
  ]
  live totals = totals_of(waiting.map(tile => tile.formula), batch)

  // One page has room for a full load in which no two tiles share a material.
  live table = data_table.table(@totals, total => total.reading, @columns, data_table.Query {
    page_size: kiln.max_tiles * glaze.max_materials,
  })

  <div id="totals" class="card stack">
    <h2>"Totals"</h2>
    <data_table.Table table={@table} label="Totals" cards={false} class="weights">
      view cell(total, field) {
        if field == "material" { {breakable(total.material)} } else { {total.grams.text()} }
      }
    </data_table.Table>
    <p class="sum">
      <strong>"{@totals.sum(total => total.grams).text()} g in all"</strong>
      ", for {waiting.size.with_noun("tile", "tiles")} of {batch.with_commas()} g"
    </p>
    <SafetyNote/>
  </div>
}

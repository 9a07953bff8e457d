// A member's kiln loads, and everything that they've posted or fired.
import ../../src/bench { Shelf }
import ../../src/loads { Summary }
import ./layout { Shell }
import ./load_forms { LoadStarter }
import ./recipe_links { RecipeLink }
import ./report_list { OutcomeBadge }

view BenchScreen() at "/bench" in Shell {
  live shelves = await Server.bench.mine()
  live my_loads = await Server.loads.mine()

  <title>"My bench"</title>
  <main class="flow">
    <header>
      <hgroup>
        <h1>"My bench"</h1><p>"Your kiln loads, and everything that you've posted or fired."</p>
      </hgroup>
    </header>
    <MyLoads summaries={@my_loads}/>
    if @shelves.is_empty() and @my_loads.is_empty() {
      <p class="empty">"Your bench is clear. Open a challenge, and remix or fire something."</p>
    }
    for shelf in @shelves {
      <section>
        <h2><a href="/challenges/{shelf.id}">{shelf.title}</a></h2>
        <div class="halves"><MyRecipes shelf={shelf}/><MyFirings shelf={shelf}/></div>
      </section>
    }
  </main>
}

view MyLoads(summaries: List<Summary>) {
  var is_starting = false

  <div id="loads" class="card stack">
    <div class="row">
      <h2>"Kiln loads"</h2>
      <button class="primary end" on.click={@is_starting = true}>"Start a load"</button>
    </div>
    if summaries.is_empty() {
      <p class="muted">
        "Plan, weigh and report a whole firing at once. Only you can see your loads."
      </p>
    } else {
      <ul class="list">
        for load in summaries {
          <li>
            <div>
              <a href="/bench/loads/{load.id}">{load.details.name}</a>
              <small>"{load.firing} · {load.numbers.size.with_noun("tile", "tiles")}"</small>
            </div>
          </li>
        }
      </ul>
    }
  </div>
  if @is_starting { <LoadStarter on.close={@is_starting = false}/> }
}

view MyRecipes(shelf: Shelf) {
  <div class="my-recipes card stack">
    <h3>"Your recipes"</h3>
    if shelf.recipes.is_empty() { <p class="muted">"You haven't entered this challenge."</p> }
    <ul class="list">
      for card in shelf.recipes {
        <li>
          <RecipeLink id={shelf.id} card={card} detail={card.change}/>
          <strong class="end">"{card.points.kept.with_commas()} kept"</strong>
        </li>
      }
    </ul>
  </div>
}

view MyFirings(shelf: Shelf) {
  <div class="my-firings card stack">
    <h3>"Your firings"</h3>
    if shelf.tested.is_empty() {
      <p class="muted">"You haven't reported on any of its entries."</p>
    }
    <ul class="list">
      for it in shelf.tested key it.card.number {
        <li>
          <RecipeLink id={shelf.id} card={it.card} detail="by {it.card.author}"/>
          <OutcomeBadge report={it.firing}/>
        </li>
      }
    </ul>
  </div>
}

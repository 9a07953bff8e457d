// Everything that a member has posted or fired.
import ../../src/bench { Shelf }
import ./layout { Shell }
import ./recipe_links { RecipeLink }
import ./report_list { OutcomeBadge }

view BenchScreen() at "/bench" in Shell {
  live shelves = await Server.bench.mine()

  <title>"My bench"</title>
  <main class="flow">
    <header>
      <hgroup><h1>"My bench"</h1><p>"Everything that you've posted or fired."</p></hgroup>
    </header>
    if @shelves.is_empty() {
      <p class="empty">"Your bench is clear. Open a challenge, and remix or fire something."</p>
    }
    for shelf in @shelves {
      <section>
        <h2><a href="/challenges/{shelf.id}">{shelf.title}</a></h2>
        <div class="halves"><MyRecipes shelf={shelf}/><MyFirings shelf={shelf}/></div>
      </section>
    }
  </main>
}

view MyRecipes(shelf: Shelf) {
  <div class="my-recipes card stack">
    <h3>"Your recipes"</h3>
    if shelf.recipes.is_empty() { <p class="muted">"You haven't entered this challenge."</p> }
    <ul class="list">
      for card in shelf.recipes {
        <li>
          <RecipeLink id={shelf.id} card={card} detail={card.change}/>
          <strong class="end">"{card.points.kept.with_commas()} kept"</strong>
        </li>
      }
    </ul>
  </div>
}

view MyFirings(shelf: Shelf) {
  <div class="my-firings card stack">
    <h3>"Your firings"</h3>
    if shelf.tested.is_empty() {
      <p class="muted">"You haven't reported on any of its entries."</p>
    }
    <ul class="list">
      for it in shelf.tested key it.card.number {
        <li>
          <RecipeLink id={shelf.id} card={it.card} detail="by {it.card.author}"/>
          <OutcomeBadge firing={it.firing}/>
        </li>
      }
    </ul>
  </div>
}

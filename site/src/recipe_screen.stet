// One recipe: how to mix it, where it came from, and what it has earned.
import icons { Icon }
import ../../share/glaze { Grams }
import ../../src/board { Card }
import ../../src/loading { Options }
import ../../src/recipes { Recipe }
import ./ancestor_warnings { AncestorWarnings }
import ./entry_buttons { EntryButtons }
import ./formula_table { FormulaTable, SafetyNote }
import ./layout { Shell }
import ./load_offers { LoadOffers }
import ./recipe_links { RecipeLink, recipe_address }
import ./report_forms { ReportForm }
import ./report_list { ReportList }
import ./swatch { Swatch }

// Someone who is mixing several tests wants the same size of batch for each.
var batch: Grams? = 200

view RecipeScreen(id: Text, number: Size) at "/challenges/{id}/recipes/{number}" in Shell {
  live recipe = await Server.recipes.get(id, number)
  live options = await Server.loading.options(id, number)

  <title>{@recipe.card.promise.name}</title>
  <main class="flow">
    <Breadcrumbs recipe={@recipe}/>
    <header>
      <Heading card={@recipe.card}/>
      <EntryButtons recipe={@recipe}/>
    </header>
    if @recipe.card.withdrawal is some(notice) { <p class="alert warning">{notice}</p> }
    <AncestorWarnings id={id} warnings={@recipe.warnings}/>
    if @recipe.bar_refusal is some(reason) { <p class="alert screen-only">{reason}</p> }
    <Figures card={@recipe.card}/>
    <div class="halves recipe">
      <Mixing recipe={@recipe}/>
      if number > 0 { <Testing recipe={@recipe} options={@options}/> }
      <div class="stack screen-only">
        if number > 0 { <Shares recipe={@recipe}/> }
        <Remixes recipe={@recipe}/>
      </div>
    </div>
  </main>
}

view Breadcrumbs(recipe: Recipe) {
  <nav class="breadcrumbs" aria-label="Ancestors">
    <a href="/challenges/{recipe.challenge_id}">{recipe.challenge_title}</a>
    for share in recipe.line if share.card.number != recipe.card.number key share.card.number {
      <Icon name={icons.chevron_right}/>
      <a href={recipe_address(recipe.challenge_id, share.card.number)}>{share.card.promise.name}</a>
    }
  </nav>
}

view Heading(card: Card) {
  <div class="with-tile heading">
    <Swatch promise={card.promise} width={84}/>
    <hgroup>
      <h1>{card.promise.name}</h1>
      <p>
        if card.number > 0 { "Entry #{card.number} · " } "{card.change} · by {card.author}"
      </p>
      <p class="promise lead">"“{card.promise.effect}”"</p>
    </hgroup>
  </div>
}

view Figures(card: Card) {
  <dl class="stats screen-only">
    if card.number > 0 {
      <div>
        <dt>"Earned"</dt>
        <dd>{card.points.earned.with_commas()}</dd>
        <dd>
          "{card.successes.with_noun("success", "successes")} in {card.firings.with_noun("firing", "firings")}"
        </dd>
      </div>
    }
    <div><dt>"From remixes"</dt><dd>{card.points.received.with_commas()}</dd></div>
    if card.number > 0 {
      <div><dt>"Passed up"</dt><dd>{card.points.passed_up.with_commas()}</dd></div>
    }
    <div><dt>"Kept"</dt><dd class="primary">{card.points.kept.with_commas()}</dd></div>
  </dl>
}

view Mixing(recipe: Recipe) {
  <div class="card stack">
    <div class="row">
      <h2>"Mix it"</h2>
      <label class="batch end">
        "Dry batch, in grams" <input inputmode="numeric" value={edit @batch}/>
      </label>
    </div>
    <FormulaTable
      formula={recipe.formula}
      parent={recipe.parent_formula else recipe.formula}
      batch={@batch}
    />
    <SafetyNote/>
  </div>
}

view Testing(recipe: Recipe, options: Options) {
  <div class="testing stack screen-only">
    <LoadOffers recipe={recipe} options={options}/>
    if recipe.report_refusal is some(reason) {
      <p class="alert">{reason}</p>
    } else {
      <ReportForm recipe={recipe}/>
    }
    <ReportList
      id={recipe.challenge_id}
      reports={recipe.firings}
      judging_would_bar={recipe.judging_would_bar}
    />
  </div>
}

view Shares(recipe: Recipe) {
  <div id="shares" class="card stack">
    <h2>"Who gains from a success"</h2>
    <ul class="list">
      for share in recipe.line.reversed() if share.points > 0 key share.card.number {
        <li>
          <RecipeLink id={recipe.challenge_id} card={share.card} detail={share.card.author}/>
          <strong class="end">"+{share.points}"</strong>
        </li>
      }
    </ul>
  </div>
}

view Remixes(recipe: Recipe) {
  <div id="remixes" class="card stack">
    <h2>"Remixes"</h2>
    if recipe.remixes.is_empty() {
      <p class="muted">"Nobody has remixed this recipe."</p>
    } else {
      <ul class="list">
        for card in recipe.remixes {
          <li>
            <RecipeLink
              id={recipe.challenge_id}
              card={card}
              detail="{card.change} · {card.author}"
            />
          </li>
        }
      </ul>
    }
  </div>
}

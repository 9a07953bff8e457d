// The form with which a member enters a variation, beside the recipe that it would make.
import drafts
import editing { Draft }
import router
import widgets/toasts
import ../../share/glaze { Formula }
import ../../share/tweak { Keyed, Tweak }
import ../../src/entries { NewEntry }
import ../../src/recipes { Recipe }
import ./ancestor_warnings { AncestorWarnings }
import ./formula_table { FormulaTable }
import ./glaze_fields { PromiseFields }
import ./layout { Shell }
import ./recipe_links { recipe_address }
import ./refusals { in_local_time }
import ./swatch { Swatch }
import ./tweak_fields { TweakFields }

view RemixScreen(id: Text, number: Size) at "/challenges/{id}/recipes/{number}/remix" in Shell {
  live parent = await Server.recipes.get(id, number)

  <title>"Remix {@parent.card.promise.name}"</title>
  <main class="flow">
    <header>
      <div class="with-tile">
        <Swatch promise={@parent.card.promise}/>
        <hgroup>
          <h1>"Remix {@parent.card.promise.name}"</h1>
          <p>
            if @parent.card.is_mine { "Your" } else { "{@parent.card.author}'s" }
            " recipe will be your entry's parent for good, and half of your points will pass up to it."
          </p>
        </hgroup>
      </div>
    </header>
    <AncestorWarnings id={id} warnings={@parent.warnings}/>
    if @parent.remix_refusal is some(reason) {
      <p class="alert">{reason}</p>
      <a href={recipe_address(id, number)}>"Back to the recipe"</a>
    } else {
      <RemixForm parent={@parent}/>
    }
  </main>
}

view RemixForm(parent: Recipe) {
  var draft = Draft<NewEntry>.blank().preset((edit new) => {
    new.promise.color.set(parent.card.promise.color)
    new.promise.surface.set(parent.card.promise.surface)
    tweak_fields.start_from(parent.formula, edit new.tweak)
  })

  <div class="halves">
    <form
      class="card"
      edits={edit @draft}
      key={parent.card.number}
      on.submit={
        number = await Server.entries.enter(
          parent.challenge_id, parent.card.number, form,
        ) catch refusal {
          fail in_local_time(refusal)
        }
        toasts.show("You're in, as entry #{number}.", kind: :success)
        router.replace(recipe_address(parent.challenge_id, number))
      }
    >
      <h2>"Your one change"</h2>
      <TweakFields change={edit @draft.tweak} parent={parent.formula}/>
      <h2>"Your promise"</h2>
      <PromiseFields promise={edit @draft.promise}/>
      <drafts.Autosave name="remix"/>
      <footer><button class="primary">"Enter this remix"</button></footer>
    </form>
    <Preview parent={parent.formula} change={@draft.tweak.value()}/>
  </div>
}

// Returns the changed formula, or else the parent's and why the change doesn't fit it.
fn try_change(parent: Formula, change: Tweak?) -> (Formula, Text?) {
  chosen = change else return (parent, none)
  child = chosen.entered_on(Keyed(parent)) catch misfit { return (parent, misfit.reason()) }
  (child.formula, none)
}

view Preview(parent: Formula, change: Tweak?) {
  (formula, problem) = try_change(parent, change)

  <div id="preview" class="card stack">
    <h2>"What testers will mix"</h2>
    if problem is some(reason) { <p class="alert warning">{reason}</p> }
    <FormulaTable formula={formula} parent={parent}/>
  </div>
}

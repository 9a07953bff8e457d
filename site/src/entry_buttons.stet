// What someone can do with a recipe: remix it, reword it or withdraw it.
import calls
import editing { Draft }
import icons { Icon }
import widgets/dialog
import ../../src/entries
import ../../src/recipes { Recipe }
import ./glaze_fields { PromiseFields }
import ./layout { DialogButtons }
import ./ruling_dialog { RulingDialog }

pub view EntryButtons(recipe: Recipe) {
  live decision = calls.deciding_on(recipe.card.promise)
  var is_rewording = false
  var is_withdrawing = false

  <div class="row screen-only">
    if recipe.may_reword {
      <button on.click={@is_rewording = true}>"Reword"</button>
    }
    if recipe.may_withdraw {
      <button on.click={@is_withdrawing = true}>"Withdraw"</button>
    }
    if recipe.remix_refusal is none {
      <a
        class="button primary"
        href="/challenges/{recipe.challenge_id}/recipes/{recipe.card.number}/remix"
      >
        <Icon name={icons.git_branch}/>"Remix this"
      </a>
    }
  </div>
  if @is_rewording {
    <PromiseEditor recipe={recipe} on.close={@is_rewording = false}/>
  }
  if @is_withdrawing {
    <RulingDialog
      title="Withdraw {recipe.card.promise.name}?"
      detail={
        if recipe.card.number == 0 {
          "It will take no more remixes, and every entry will carry your reason as a warning. This can't be undone."
        } else {
          "It will stay in the tree with its points, but take no more remixes or reports. This can't be undone."
        }
      }
      accept="Withdraw it"
      would_bar={recipe.judging_would_bar}
      on.rule={
        await Server.entries.withdraw(
          recipe.challenge_id, recipe.card.number, @decision.seen, value,
        )
      }
      on.close={@is_withdrawing = false}
    />
  }
}

view PromiseEditor(recipe: Recipe, on.close) {
  var draft = Draft.of(recipe.card.promise)

  <dialog.Dialog aria-label="Your promise" on.close={on.close()}>
    <form
      edits={edit @draft}
      key={recipe.card.number}
      on.submit={
        await Server.entries.reword(recipe.challenge_id, recipe.card.number, form)
        on.close()
      }
    >
      <h2>"Reword your promise"</h2>
      <p class="muted">"You can do this until someone reports on it."</p>
      <PromiseFields promise={edit @draft}/>
      <DialogButtons label="Save" on.cancel={on.close()}/>
    </form>
  </dialog.Dialog>
}

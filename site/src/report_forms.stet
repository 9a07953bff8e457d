// The forms that file a report and change one.
import calls { Seen }
import drafts
import editing { Draft }
import widgets/dialog
import widgets/toasts
import ../../share/contest { Clay, Findings, Outcome }
import ../../share/glaze { Notes, Promise }
import ../../share/wording
import ../../src/recipes { Recipe }
import ../../src/reports { NewReport }
import ./layout { DialogButtons, Field }
import ./rewording { ChangedPromise }

pub view ReportForm(recipe: Recipe) {
  var draft = Draft<NewReport>.blank()
  live promise = recipe.card.promise
  live doubt = if @draft.outcome.value() is none {
    none
  } else {
    wording.doubt(@promise, none, @draft.chosen_for.value())
  }

  live watch = watching_for_rewording(@promise, is_in_doubt: @doubt is not none)

  fn choose() { @draft.chosen_for.set(@promise) }

  <form
    class="card"
    edits={edit @draft}
    key={recipe.card.number}
    on.submit={
      if @doubt is not none {
        fail calls.invalid("Nothing was filed. Check your answer against the promise above.")
      }

      await Server.reports.file(recipe.challenge_id, recipe.card.number, @watch.seen, form)
      toasts.show("Your report is in. You can add a photo to it now.", kind: :success)
    }
  >
    <h2>"Fired it? Say how it went"</h2>
    if @doubt is some(doubt) {
      <ChangedPromise promise={@promise} doubt={doubt} on.keep={choose()}/>
    }
    <FindingsFields
      outcome={edit @draft.outcome}
      clay={edit @draft.clay}
      notes={edit @draft.notes}
      on.choose={choose()}
    />
    <drafts.Autosave name="report"/>
    <footer><button class="primary">"File my report"</button></footer>
  </form>
}

// A promise that's reworded before there's an outcome raises no doubt, but the tester may not have
// noticed, so `seen` stops their next press. Once they've been shown a doubt it stops none, since
// they have an outcome, and settle each later rewording by hand.
helper watching_for_rewording(promise: Promise, is_in_doubt: Bool) {
  live decision = calls.deciding_on(promise)
  var has_been_in_doubt = false

  task noticing {
    run while is_in_doubt

    @has_been_in_doubt = true
  }

  // allow(unchecked-edit): the outcome was chosen or confirmed for this very wording
  pub live seen = if @has_been_in_doubt { Seen.of(promise) } else { @decision.seen }
}

pub view ReportEditor(id: Text, number: Size, findings: Findings, on.close) {
  var draft = Draft.of(findings)

  <dialog.Dialog aria-label="Your report" on.close={on.close()}>
    <form
      edits={edit @draft}
      key={number}
      on.submit={
        await Server.reports.revise(id, number, form)
        on.close()
      }
    >
      <h2>"Change your report"</h2>
      <FindingsFields
        outcome={edit @draft.outcome}
        clay={edit @draft.clay}
        notes={edit @draft.notes}
      />
      <DialogButtons label="Save" on.cancel={on.close()}/>
    </form>
  </dialog.Dialog>
}

// `on.choose` also hears the outcome that was already chosen.
view FindingsFields(
  edit outcome: Draft<Outcome>,
  edit clay: Draft<Clay>,
  edit notes: Draft<Notes>,
  on.choose,
) {
  <fieldset>
    <legend>"Did you get the promised effect?"</legend>
    for choice in Outcome.all {
      <label>
        <input type="radio" value={choice} checked={edit @outcome} on.click={on.choose()}/>
        {choice.label}
      </label>
    }
  </fieldset>
  <Field label="Clay body" value={edit @clay}/>
  <div>
    <label>
      "Notes"
      <textarea
        value={edit @notes}
        placeholder="How thick was it, where was it in the kiln, and what did you see?"
      ></textarea>
    </label>
  </div>
}

// The forms that file a report and change one.
import calls { Seen }
import drafts
import editing { Draft }
import widgets/dialog
import widgets/toasts
import ../../share/contest { Clay, Findings, Outcome }
import ../../share/glaze { Notes, Promise }
import ../../src/recipes { Recipe }
import ../../src/reports { Answer }
import ./layout { DialogButtons, Field }
import ./rewording { ChangedPromise }

pub view NewReport(recipe: Recipe) {
  live promise = recipe.card.promise
  live decision = calls.deciding_on(@promise)
  var draft = Draft<Answer>.blank()
  live is_stale = @draft.outcome.value() is not none and @draft.chosen_for.value() != some(@promise)

  // The decision stops a press after a rewording that came before the choice. Once the form's own
  // notice has been shown, that takes over, so that nobody is stopped twice.
  var has_warned = false

  task warning {
    run while @is_stale

    @has_warned = true
  }

  fn choose() { @draft.chosen_for.set(@promise) }

  <form
    class="card"
    edits={edit @draft}
    key={recipe.card.number}
    on.submit={
      if @is_stale {
        fail calls.invalid("Nothing was filed. Check your answer against the promise above.")
      }

      // allow(unchecked-edit): the outcome was chosen or confirmed for this very wording
      seen = if @has_warned { Seen.of(@promise) } else { @decision.seen }
      await Server.reports.file(recipe.challenge_id, recipe.card.number, seen, form)
      toasts.show("Your report is in. You can add a photo to it now.", kind: :success)
    }
  >
    <h2>"Fired it? Say how it went"</h2>
    if @is_stale {
      <ChangedPromise promise={@promise} chosen_for={@draft.chosen_for.value()} on.keep={choose()}/>
    }
    <FindingsFields
      outcome={edit @draft.outcome}
      clay={edit @draft.clay}
      notes={edit @draft.notes}
      on.choose={choose()}
    />
    <drafts.Autosave name="report"/>
    <footer><button class="primary">"File my report"</button></footer>
  </form>
}

pub view ReportEditor(id: Text, number: Size, findings: Findings, on.close) {
  var draft = Draft.of(findings)

  <dialog.Dialog aria-label="Your report" on.close={on.close()}>
    <form
      edits={edit @draft}
      key={number}
      on.submit={
        await Server.reports.revise(id, number, form)
        on.close()
      }
    >
      <h2>"Change your report"</h2>
      <FindingsFields
        outcome={edit @draft.outcome}
        clay={edit @draft.clay}
        notes={edit @draft.notes}
      />
      <DialogButtons label="Save" on.cancel={on.close()}/>
    </form>
  </dialog.Dialog>
}

// `on.choose` also hears the outcome that was already chosen.
view FindingsFields(
  edit outcome: Draft<Outcome>,
  edit clay: Draft<Clay>,
  edit notes: Draft<Notes>,
  on.choose,
) {
  <fieldset>
    <legend>"Did you get the promised effect?"</legend>
    for choice in Outcome.all {
      <label>
        <input type="radio" value={choice} checked={edit @outcome} on.click={on.choose()}/>
        {choice.label}
      </label>
    }
  </fieldset>
  <Field label="Clay body" value={edit @clay}/>
  <div>
    <label>
      "Notes"
      <textarea
        value={edit @notes}
        placeholder="How thick was it, where was it in the kiln, and what did you see?"
      ></textarea>
    </label>
  </div>
}

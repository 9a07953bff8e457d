// The forms that file a report and change one.
import calls
import drafts
import editing { Draft }
import widgets/dialog
import widgets/toasts
import ../../share/contest { Findings, Outcome }
import ../../src/recipes { Recipe }
import ../../src/reports
import ./layout { DialogButtons, Field }

pub view NewReport(recipe: Recipe) {
  live decision = calls.deciding_on(recipe.card.promise)
  var draft = Draft<Findings>.blank()

  <form
    class="card"
    edits={edit @draft}
    key={recipe.card.number}
    on.submit={
      await Server.reports.file(recipe.challenge_id, recipe.card.number, @decision.seen, form)
      toasts.show("Your report is in. You can add a photo to it now.", kind: :success)
    }
  >
    <h2>"Fired it? Say how it went"</h2>
    <FindingsFields findings={edit @draft}/>
    <drafts.Autosave name="report"/>
    <footer><button class="primary">"File my report"</button></footer>
  </form>
}

pub view ReportEditor(id: Text, number: Size, findings: Findings, on.close) {
  var draft = Draft.of(findings)

  <dialog.Dialog aria-label="Your report" on.close={on.close()}>
    <form
      edits={edit @draft}
      key={number}
      on.submit={
        await Server.reports.revise(id, number, form)
        on.close()
      }
    >
      <h2>"Change your report"</h2>
      <FindingsFields findings={edit @draft}/>
      <DialogButtons label="Save" on.cancel={on.close()}/>
    </form>
  </dialog.Dialog>
}

view FindingsFields(edit findings: Draft<Findings>) {
  <fieldset>
    <legend>"Did you get the promised effect?"</legend>
    for outcome in Outcome.all {
      <label>
        <input type="radio" value={outcome} checked={edit @findings.outcome}/>
        {outcome.label}
      </label>
    }
  </fieldset>
  <Field label="Clay body" value={edit @findings.clay}/>
  <div>
    <label>
      "Notes"
      <textarea
        value={edit @findings.notes}
        placeholder="How thick was it, where was it in the kiln, and what did you see?"
      ></textarea>
    </label>
  </div>
}

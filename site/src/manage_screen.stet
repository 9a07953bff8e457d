// Where a judge changes a challenge's terms, closes it early or deletes it.
import calls
import editing { Draft }
import router
import widgets/dialog
import ../../src/challenges { Settings }
import ./host_screen { TermsFields }
import ./layout { SettingsLayout }
import ./ruling_dialog { bar_warning }

view ManageScreen(id: Text) at "/challenges/{id}/manage" in SettingsLayout {
  live settings = await Server.challenges.settings(id)
  var draft = Draft.of(@settings.terms)

  <title>"Manage {@settings.terms.title}"</title>
  <nav><a href="/challenges/{id}">{@settings.terms.title}</a></nav>
  <h1>"Manage this challenge"</h1>
  if @settings.judging_would_bar {
    <p class="alert warning">"Changing its wording or its deadline is judging. {bar_warning}"</p>
  }
  if @settings.is_open {
    <form
      class="card"
      edits={edit @draft}
      key={id}
      on.submit={
        await Server.challenges.change_terms(id, form)
        router.push("/challenges/{id}")
      }
    >
      <TermsFields terms={edit @draft}/>
      <footer><button class="primary">"Save"</button></footer>
    </form>
  } else {
    <p class="alert">"This challenge has closed, so its terms can't be changed."</p>
  }
  <Endings id={id} settings={@settings}/>
}

view Endings(id: Text, settings: Settings) {
  live decision = calls.deciding_on(settings.terms)

  fn close() {
    detail = "Nobody will be able to enter or report, even if they have tiles in the kiln. It can't be reopened."
    if await dialog.confirm(
      "Close this challenge now?",
      detail: detail,
      accept: "Close it",
      is_destructive: true,
    ) {
      await Server.challenges.close(id, @decision.seen)
      router.push("/challenges/{id}")
    }
  }

  fn delete() {
    if await dialog.confirm("Delete this challenge?", accept: "Delete it", is_destructive: true) {
      await Server.challenges.delete(id, @decision.seen)
      router.replace("/")
    }
  }

  <div class="row">
    if settings.is_open { <button on.click={await close()}>"Close now"</button> }
    if not settings.has_entries {
      <button class="danger" on.click={await delete()}>"Delete"</button>
    }
  </div>
}

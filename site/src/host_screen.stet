// The form with which a member posts a starting recipe.
import colors
import drafts
import editing { Draft }
import icons { Icon }
import router
import ../../share/contest { Terms }
import ../../share/glaze { Formula }
import ../../src/challenges { NewChallenge }
import ./glaze_fields { AtmosphereField, ConeField, MaterialInput, PromiseFields }
import ./layout { Field, Shell }
import ./refusals { in_local_time }

fn suggest(edit draft: Draft<NewChallenge>) {
  draft.award.set(100)
  draft.promise.color.set(colors.rgb(143, 181, 160))
  draft.promise.surface.set(:glossy)
  draft.formula.cone.set(6)
  draft.formula.atmosphere.set(:oxidation)
  draft.formula.application.set("One dip of three seconds")
  draft.formula.schedule.set("Medium speed, natural cooling")
  _ = draft.formula.ingredients.add()
}

view HostScreen() at "/host" in Shell {
  var draft = Draft<NewChallenge>.blank().preset((edit new) => suggest(edit new))

  <title>"Host a challenge"</title>
  <main class="flow narrow">
    <header>
      <hgroup>
        <h1>"Host a challenge"</h1>
        <p>"You post the starting recipe and judge. Everyone else remixes it."</p>
      </hgroup>
    </header>
    <form
      edits={edit @draft}
      key={1}
      on.submit={
        id = await Server.challenges.host(form) catch refusal { fail in_local_time(refusal) }
        router.push("/challenges/{id}")
      }
    >
      <div class="card stack">
        <h2>"The contest"</h2>
        <TermsFields terms={edit @draft.terms}/>
        <Field
          label="Points for each success"
          inputmode="numeric"
          value={edit @draft.award}
          required
        />
      </div>
      <div class="card stack">
        <h2>"The starting recipe"</h2>
        <PromiseFields promise={edit @draft.promise} effect_label="How it comes out"/>
        <IngredientRows formula={edit @draft.formula}/>
        <div class="field-row">
          <ConeField cone={edit @draft.formula.cone}/>
          <AtmosphereField atmosphere={edit @draft.formula.atmosphere}/>
        </div>
        <Field label="Application" value={edit @draft.formula.application} required/>
        <Field label="Firing schedule" value={edit @draft.formula.schedule} required/>
      </div>
      <p class="muted">
        "Every entry will build on this recipe and these points, so you can't change either once you've posted."
      </p>
      <drafts.Autosave name="new challenge"/>
      <footer><button class="primary">"Post the challenge"</button></footer>
    </form>
  </main>
}

pub view TermsFields(edit terms: Draft<Terms>) {
  <Field label="Title" value={edit @terms.title} required autocomplete="off"/>
  <div>
    <label>
      "Brief"
      <textarea
        value={edit @terms.brief}
        placeholder="What are you hoping that people will find?"
      ></textarea>
    </label>
  </div>
  <Field label="Deadline" type="datetime-local" value={edit @terms.closes_at} required/>
}

view IngredientRows(edit formula: Draft<Formula>) {
  live total = @formula.ingredients.sum(row => glaze.Weight(row.amount.value() else 0))

  // The next row moves up under the pointer, so a double click would take that one too.
  fn remove(row: Size, click_count: Int) {
    if click_count <= 1 { _ = @formula.ingredients.remove(row) }
  }

  <h3>"Materials, in parts by weight"</h3>
  for i, _ in @formula.ingredients key i {
    <div class="ingredient">
      <div>
        <MaterialInput label="Material {i + 1}" material={edit @formula.ingredients[i].material}/>
      </div>
      <div>
        <input
          aria-label="Amount {i + 1}"
          placeholder="Parts"
          inputmode="decimal"
          value={edit @formula.ingredients[i].amount}
        />
      </div>
      <button
        type="button"
        class="ghost icon"
        aria-label="Remove material {i + 1}"
        disabled={@formula.ingredients.size == 1}
        on.click={remove(i, event.click_count)}
      >
        <Icon name={icons.x}/>
      </button>
    </div>
  }
  <div class="row">
    <button
      type="button"
      disabled={@formula.ingredients.size >= glaze.max_materials}
      on.click={_ = @formula.ingredients.add()}
    >
      <Icon name={icons.plus}/>"Add a material"
    </button>
    <output class="end muted">"Total: {glaze.weight_text(@total)}"</output>
  </div>
}

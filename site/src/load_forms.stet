// The forms that start a kiln load and change one.
import editing { Draft }
import router
import widgets/dialog
import ../../share/kiln { Details }
import ../../src/loads { NewLoad, Summary }
import ./glaze_fields { AtmosphereField, ConeField }
import ./layout { DialogButtons, Field }

pub view LoadStarter(on.close) {
  var draft = Draft<NewLoad>.blank().preset((edit new) => {
    new.details.batch.set(200)
    new.cone.set(6)
    new.atmosphere.set(:oxidation)
  })

  <dialog.Dialog aria-label="A new load" on.close={on.close()}>
    <form
      edits={edit @draft}
      key={1}
      on.submit={
        load_id = await Server.loads.start(form)
        router.push("/bench/loads/{load_id}")
      }
    >
      <h2>"Start a kiln load"</h2>
      <DetailsFields details={edit @draft.details}/>
      <div class="field-row">
        <ConeField cone={edit @draft.cone}/>
        <AtmosphereField atmosphere={edit @draft.atmosphere}/>
      </div>
      <p class="muted">"You can't change the cone or the atmosphere later."</p>
      <DialogButtons label="Start it" on.cancel={on.close()}/>
    </form>
  </dialog.Dialog>
}

pub view LoadEditor(load: Summary, on.close) {
  var draft = Draft.of(load.details)

  <dialog.Dialog aria-label="Your load" on.close={on.close()}>
    <form
      edits={edit @draft}
      key={load.id}
      on.submit={
        await Server.loads.change(load.id, form)
        on.close()
      }
    >
      <h2>"Change this load"</h2>
      <DetailsFields details={edit @draft}/>
      <DialogButtons label="Save" on.cancel={on.close()}/>
    </form>
  </dialog.Dialog>
}

view DetailsFields(edit details: Draft<Details>) {
  <Field label="Name" value={edit @details.name} required autocomplete="off"/>
  <Field
    label="Dry batch for each tile, in grams"
    inputmode="numeric"
    value={edit @details.batch}
    required
  />
}

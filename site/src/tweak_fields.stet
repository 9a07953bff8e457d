// The fields that describe an entry's single change.
import editing { Draft }
import ../../share/glaze { Formula, Material, weight_text }
import ../../share/tweak { Tweak }
import ./glaze_fields { AtmosphereField, ConeField, MaterialInput }
import ./layout { Field }

// Each kind of change starts from what the parent has.
pub fn start_from(parent: Formula, edit draft: Draft<Tweak>) {
  first = parent.ingredients[0].material
  draft.adjust.material.set(first)
  draft.swap.material.set(first)
  draft.remove.set(first)
  draft.cone.set(parent.cone)
  draft.atmosphere.set(parent.atmosphere)
  draft.application.set(parent.application)
  draft.schedule.set(parent.schedule)
}

pub view TweakFields(edit change: Draft<Tweak>, parent: Formula) {
  <div>
    <label>
      "What changes?"
      <select value={edit @change} required>
        <option value="">"Choose one thing…"</option>
        <option value="add">"Add a material"</option>
        <option value="adjust">"Change an amount"</option>
        <option value="swap">"Swap a material"</option>
        <option value="remove">"Leave out a material"</option>
        <option value="cone">"Fire to another cone"</option>
        <option value="atmosphere">"Fire in another atmosphere"</option>
        <option value="application">"Apply it differently"</option>
        <option value="schedule">"Change the firing schedule"</option>
      </select>
    </label>
  </div>
  if @change.add.is_on() {
    <div class="field-row">
      <div>
        <label>
          "New material" <MaterialInput label="New material" material={edit @change.add.material}/>
        </label>
      </div>
      <Field label="Amount, in parts" inputmode="decimal" value={edit @change.add.amount}/>
    </div>
  } else if @change.adjust.is_on() {
    <div class="field-row">
      <ParentMaterial parent={parent} material={edit @change.adjust.material}/>
      <Field label="New amount, in parts" inputmode="decimal" value={edit @change.adjust.amount}/>
    </div>
  } else if @change.swap.is_on() {
    <div class="field-row">
      <ParentMaterial parent={parent} material={edit @change.swap.material}/>
      <div>
        <label>
          "Replacement"
          <MaterialInput label="Replacement" material={edit @change.swap.replacement}/>
        </label>
      </div>
    </div>
  } else if @change.remove.is_on() {
    <ParentMaterial parent={parent} material={edit @change.remove}/>
  } else if @change.cone.is_on() {
    <ConeField cone={edit @change.cone}/>
  } else if @change.atmosphere.is_on() {
    <AtmosphereField atmosphere={edit @change.atmosphere}/>
  } else if @change.application.is_on() {
    <Field label="New application" value={edit @change.application}/>
  } else if @change.schedule.is_on() {
    <Field label="New schedule" value={edit @change.schedule}/>
  }
}

view ParentMaterial(parent: Formula, edit material: Draft<Material>) {
  <label>
    "Which material"
    <select value={edit @material}>
      for it in parent.ingredients key it.material {
        <option value={it.material}>"{it.material} ({weight_text(it.amount)})"</option>
      }
    </select>
  </label>
}

// The fields that a starting recipe and a remix have in common.
import editing { Draft }
import text_search
import widgets/combobox
import ../../share/glaze { Atmosphere, Cone, Material, Promise, Surface }
import ./layout { Field }
import ./swatch { Swatch }

const common_materials: List<Text> = [
  "Ball clay", "Bentonite", "Bone ash", "Chrome oxide", "Cobalt carbonate", "Cobalt oxide",
  "Copper carbonate", "Cornwall stone", "Dolomite", "Frit 3110", "Frit 3124", "Frit 3134",
  "Gerstley borate", "Ilmenite", "Kaolin", "Lithium carbonate", "Manganese dioxide",
  "Nepheline syenite", "Potash feldspar", "Red iron oxide", "Rutile", "Silica", "Soda feldspar",
  "Spodumene", "Strontium carbonate", "Talc", "Tin oxide", "Titanium dioxide", "Whiting",
  "Wollastonite", "Wood ash", "Zinc oxide", "Zircopax",
]

// It suggests the usual materials, and takes any other too.
pub view MaterialInput(label: Str, edit material: Draft<Material>) {
  live matches = common_materials.filter(name => text_search.contains(name, @material.text()))

  <combobox.Combobox
    aria-label={label}
    placeholder="Material"
    text={@material.text()}
    options={@matches}
    no_options=""
    form-part={edit @material}
    on.input={editing.enter(edit @material, value)}
    on.pick={editing.enter(edit @material, value)}
  >
    view row(name) { {name} }
  </combobox.Combobox>
}

pub view ConeField(edit cone: Draft<Cone>) {
  <label>
    "Cone"
    <select value={edit @cone}>
      for number in -10..=14 if Cone.of(number) is some(choice) key number {
        <option value={choice}>{glaze.cone_text(choice)}</option>
      }
    </select>
  </label>
}

pub view AtmosphereField(edit atmosphere: Draft<Atmosphere>) {
  <label>
    "Atmosphere"
    <select value={edit @atmosphere}>
      for choice in Atmosphere.all { <option value={choice}>{choice.name}</option> }
    </select>
  </label>
}

pub view PromiseFields(edit promise: Draft<Promise>, effect_label: Str = "Promised effect") {
  <Field label="Recipe name" value={edit @promise.name} required autocomplete="off"/>
  <div>
    <label>
      {effect_label}
      <textarea
        value={edit @promise.effect}
        required
        placeholder="What should someone see when they open the kiln?"
      ></textarea>
    </label>
  </div>
  <div class="field-row">
    <Field label="Color" type="color" value={edit @promise.color}/>
    <label>
      "Surface"
      <select value={edit @promise.surface}>
        for choice in Surface.all { <option value={choice}>{choice.name}</option> }
      </select>
    </label>
    if @promise.color.value() is some(color) and @promise.surface.value() is some(surface) {
      <Swatch promise={Promise { name: "Preview", effect: "Preview", color, surface }}/>
    }
  </div>
}

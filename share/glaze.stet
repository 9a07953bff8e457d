// What a glaze is made of, how it's fired, and how it's meant to look.
import colors { Color }

// A form shows the message that follows each `where`.
pub type Name = Text
  where not it.is_blank() and it.char_count() <= 60, "Enter a name of up to 60 characters."

pub type Material = Text
  where not it.is_blank() and it.char_count() <= 60, "Name a material, in up to 60 characters."

pub type Sentence = Text
  where not it.is_blank() and it.char_count() <= 240, "Describe it in up to 240 characters."

pub type Notes = Text where it.char_count() <= 2_000, "Keep this to 2,000 characters."

// Recipes are in parts by weight, and needn't add up to 100.
pub type Weight = Decimal(2)
pub type Amount = Weight where 0 < it <= 10_000, "Enter an amount from 0.01 to 10,000."

// The whole dry weight of a batch.
pub type Grams = Int where 1 <= it <= 100_000, "Enter from 1 to 100,000 grams."

pub fn weight_text(weight: Weight) -> Text { weight.text().without_trailing_zeros() }

pub data Ingredient { material: Material, amount: Amount }

pub const max_materials = 30

pub type Ingredients = List<Ingredient>
  where 1 <= it.size <= max_materials, "A recipe needs from 1 to 30 materials."

// An Orton cone. The cooler ones, which are written with a leading zero, are negative here, so that
// cones sort by heat.
pub type Cone = Int where -10 <= it <= 14 and it != 0, "Choose a cone from 010 to 14."

pub fn cone_text(cone: Cone) -> Text {
  if cone < 0 { "0{-cone}" } else { "{cone}" }
}

pub type Atmosphere = oxidation | reduction | wood | soda | salt | raku

pub fn firing_text(cone: Cone, atmosphere: Atmosphere) -> Text {
  "Cone {cone_text(cone)} {atmosphere.name}"
}

// All that someone needs in order to make a glaze.
pub data Formula {
  ingredients: Ingredients,
  cone: Cone,
  atmosphere: Atmosphere,
  application: Sentence,
  schedule: Sentence,
}

pub fn Formula.firing_text(self) -> Text { firing_text(@cone, @atmosphere) }

// ## How it looks

pub type Surface = glossy | satin | matte | speckled | crackle | crystalline | runny

// What a recipe is called, and what its author says that it does. Its swatch is drawn from the
// color and the surface.
pub data Promise { name: Name, effect: Sentence, color: Color, surface: Surface }

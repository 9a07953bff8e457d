// The ways in which one screen points to a recipe on another.
import ../../src/board { Card }
import ./swatch { Swatch }

pub fn recipe_address(id: Str, number: Int) -> Href { "/challenges/{id}/recipes/{number}" }

// A recipe's swatch and name, with a line under them.
pub view RecipeLink(id: Str, card: Card, detail: Str) {
  <div class="with-tile">
    <Swatch promise={card.promise} width={28}/>
    <div>
      <a href={recipe_address(id, card.number)}>{card.promise.name}</a>
      <small class="muted">{detail}</small>
    </div>
  </div>
}

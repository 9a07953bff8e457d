// A remix inherits whatever got its ancestors withdrawn, so their reasons go with it, even on
// paper.
import ../../src/recipes { Recipe }
import ./recipe_links { recipe_address }

pub view AncestorWarnings(recipe: Recipe) {
  if not recipe.warnings.is_empty() {
    <div id="warnings" class="alert warning">
      <strong>
        "This recipe comes from {recipe.warnings.size.with_noun("withdrawn entry", "withdrawn entries")}, and may have the same fault."
      </strong>
      <ul>
        for card in recipe.warnings if card.withdrawal is some(notice) {
          <li>
            <a href={recipe_address(recipe.challenge_id, card.number)}>
              "#{card.number} {card.promise.name}"
            </a>
            " · {notice}"
          </li>
        }
      </ul>
    </div>
  }
}

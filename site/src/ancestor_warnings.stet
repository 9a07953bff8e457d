// A remix inherits whatever got its ancestors withdrawn, so their reasons go with it, even on
// paper.
import ../../src/board { Card }
import ./recipe_links { recipe_address }

pub view AncestorWarnings(id: Str, warnings: List<Card>) {
  if not warnings.is_empty() {
    <div class="warnings alert warning">
      <strong>
        "This recipe comes from {warnings.size.with_noun("withdrawn recipe", "withdrawn recipes")}, and may have the same fault."
      </strong>
      <ul>
        for card in warnings if card.withdrawal is some(notice) {
          <li>
            <a href={recipe_address(id, card.number)}>
              if card.number == 0 { "The starting recipe, " } else { "#{card.number} " }
              {card.promise.name}
            </a>
            " · {notice}"
          </li>
        }
      </ul>
    </div>
  }
}

// Stands for those warnings in a list.
pub view AncestorBadge(card: Card) {
  if card.has_withdrawn_ancestor { <span class="badge warning">"Withdrawn ancestor"</span> }
}

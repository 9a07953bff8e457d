// Where each recipe goes in the drawing of a family tree. Generations run from left to right.
import ../../share/family { Family }

pub const card_width = 220
pub const card_height = 72

const column_width = card_width + 64
const row_height = card_height + 14

// A card's top left corner.
pub data Spot { x: Int, y: Int }

// Each branch gets a band with a row for each of its tips, and its first recipe goes halfway down
// that. Bands only meet if one is inside the other, so no cards overlap and no lines cross.
pub fn arrange(family: Family) -> List<Spot> {
  tips = count_tips(family)
  var spots: List<Spot> = [Spot { x: 0, y: middle_of(0, tips[0]) }]
  var next_free_row = List.filled(family.size(), 0)
  for entry in 1..family.size() {
    parent = family.parent_of(entry)
    top = next_free_row[parent]
    next_free_row[entry] = top
    next_free_row[parent] += tips[entry]
    spots.push(Spot { x: spots[parent].x + column_width, y: middle_of(top, tips[entry]) })
  }

  spots
}

fn middle_of(top_row: Int, rows: Int) -> Int { top_row * row_height + (rows - 1) * row_height / 2 }

fn count_tips(family: Family) -> List<Int> {
  var tips = List.filled(family.size(), 0)
  for recipe in reverse 0..family.size() {
    tips[recipe] = max(tips[recipe], 1)
    if recipe > 0 { tips[family.parent_of(recipe)] += tips[recipe] }
  }

  tips
}

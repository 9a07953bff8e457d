// The shape of a challenge's family tree. Recipes are numbered in the order that they were entered,
// and the starting recipe is 0.

// `parents[0]` is only a placeholder, since the starting recipe has no parent.
pub type Family { parents: List<Size> = [0] }
  // A parent is older than its children, so every line ends at the starting recipe.
  claim @parents.size >= 1 and every entry in 1..@parents.size { @parents[entry] < entry }

// Takes the parent of each entry, from entry 1 on.
pub fn Family.new(parents: [Size]) -> Family {
  require every i in 0..parents.size { parents[i] <= i }
  claim result.size() == parents.size + 1
  claim every i in 0..parents.size { result.parent_of(i + 1) == parents[i] }

  Family { parents: [0] + parents }
}

// This counts the starting recipe too.
pub fn Family.size(self) -> Size { @parents.size }

pub fn Family.parent_of(self, entry: Int) -> Size {
  require 0 < entry < @size()
  claim result < entry

  @parents[entry]
}

// Returns the recipe, its parent, and so on up to the starting recipe.
pub fn Family.line_of(self, recipe: Size) -> List<Size> {
  require recipe < @size()

  var line: List<Size> = [recipe]
  var at = recipe
  while at > 0 {
    at = @parent_of(at)
    line.push(at)
  }

  line
}

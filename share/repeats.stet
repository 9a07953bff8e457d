// Finding a material that a recipe lists twice. words.stet says why there are two ways.
import unicode
import ./glaze { Ingredient }
import ./words { is_same_in_saved_recipes, key_for_new_recipes, reads_alike }

// ## What every saved recipe has to pass

pub spec fn lists_each_once(lines: [Ingredient]) -> Bool {
  every j in 0..lines.size {
    every i in 0..j {
      not is_same_in_saved_recipes(lines[i].material, lines[j].material)
    }
  }
}

pub fn repeat_in_saved_recipe(lines: [Ingredient]) -> Text? {
  claim if result is none { lists_each_once(lines) }
  claim if result is some(material) {
    any j in 0..lines.size {
      lines[j].material == material and any i in 0..j {
        unicode.name_key(lines[i].material) == unicode.name_key(material)
      }
    }
  }

  var seen = Set<Text>()
  for done, ingredient in lines {
    invariant lists_each_once(lines[..done])
    invariant every i in 0..done { seen.has(unicode.name_key(lines[i].material)) }
    invariant every key in seen {
      any i in 0..done { unicode.name_key(lines[i].material) == key }
    }

    if not seen.add(unicode.name_key(ingredient.material)) { return ingredient.material }
  }

  none
}

// ## What a new recipe has to pass too

pub spec fn all_read_apart(lines: [Ingredient]) -> Bool {
  every j in 0..lines.size {
    every i in 0..j { not reads_alike(lines[i].material, lines[j].material) }
  }
}

pub fn repeat_in_new_recipe(lines: [Ingredient]) -> Text? {
  claim if result is none { all_read_apart(lines) }
  claim if result is some(material) {
    any j in 0..lines.size {
      lines[j].material == material and any i in 0..j {
        key_for_new_recipes(lines[i].material) == key_for_new_recipes(material)
      }
    }
  }

  var seen = List<Text>()
  for done, line in lines {
    invariant all_read_apart(lines[..done]) and seen.size == done
    invariant every i in 0..done { seen[i] == key_for_new_recipes(lines[i].material) }

    key = key_for_new_recipes(line.material)
    if seen.has(key) { return line.material }
    seen.push(key)
  }

  none
}

// Finding out whether two formulas make the same glaze.
import ./glaze { Formula, Ingredient }
import ./words { key_for_new_recipes, reading_of }

// ## What makes two glazes the same

// Whether a tester would weigh out, apply and fire these two in just the same way.
pub spec fn is_same_glaze(a: Formula, b: Formula) -> Bool {
  opaque

  is_same_batch(a.ingredients, b.ingredients)
    and a.cone == b.cone
    and a.atmosphere == b.atmosphere
    and reading_of(a.application) == reading_of(b.application)
    and reading_of(a.schedule) == reading_of(b.schedule)
}

// Each material has the same share of both, whatever their order or their totals.
pub spec fn is_same_batch(ours: [Ingredient], theirs: [Ingredient]) -> Bool {
  every reading: Text {
    parts_of(ours, reading) * theirs.sum(line => line.amount.units)
      == parts_of(theirs, reading) * ours.sum(line => line.amount.units)
  }
}

// A saved recipe may have a material on several lines, which only read alike.
pub spec fn parts_of(lines: [Ingredient], reading: Str) -> Int {
  lines.sum(line => if reading_of(line.material) == reading { line.amount.units } else { 0 })
}

// ## Finding that out

// Working out how words read is slow, and a challenge's recipes share most of theirs. So use one
// Reader for them all, which remembers each answer.
pub type Reader { known: Map<Text, Text> }
  claim every words, reading in @known { reading_of(words) == reading }

pub fn Reader.new() -> Reader { Reader { known: Map() } }

pub fn Reader.are_same(edit self, a: Formula, b: Formula) -> Bool {
  claim result == is_same_glaze(a, b)

  a.cone == b.cone
    and a.atmosphere == b.atmosphere
    and @read(a.application) == @read(b.application)
    and @read(a.schedule) == @read(b.schedule)
    and @are_in_proportion(a.ingredients, b.ingredients)
}

// Scales each batch by the other's total, and sees whether every material then cancels out.
fn Reader.are_in_proportion(edit self, ours: [Ingredient], theirs: [Ingredient]) -> Bool {
  claim result == is_same_batch(ours, theirs)

  our_total = ours.sum(line => line.amount.units)
  their_total = theirs.sum(line => line.amount.units)
  var surplus = Map<Text, Int>()
  @weigh_in(edit surplus, ours, their_total)
  @weigh_in(edit surplus, theirs, -our_total)
  surplus.all((_, parts) => parts == 0)
}

fn Reader.weigh_in(edit self, edit batch: Map<Text, Int>, lines: [Ingredient], scale: Int) {
  claim every reading: Text {
    (batch.get(reading) else 0)
      == ((old batch).get(reading) else 0) + parts_of(lines, reading) * scale
  }

  for done, line in lines {
    invariant every reading: Text {
      (batch.get(reading) else 0)
        == ((old batch).get(reading) else 0) + parts_of(lines[..done], reading) * scale
    }

    batch.get_or_insert(@read(line.material), 0) += line.amount.units * scale
  }
}

fn Reader.read(edit self, words: Str) -> Text {
  claim reading_of(words) == result

  if @known.get(words) is some(reading) { return reading }
  reading = key_for_new_recipes(words)
  @known[words] = reading
  reading
}

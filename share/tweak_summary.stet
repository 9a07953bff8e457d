// Says what an entry changes, in a few words, as in "Silica 30 → 25".
import ./clusters { breakable }
import ./direction { isolated }
import ./glaze { cone_text, weight_text }
import ./tweak { Keyed, Tweak }

pub fn summary_of(change: Tweak, parent: Keyed) -> Text {
  match change {
    :add(line) => "Add {weight_text(line.amount)} {in_line(line.material)}"
    :adjust(line) => {
      at = parent.position_of(line.material) catch _ {
        panic("only a change that fits is summed up")
      }

      was = parent.formula.ingredients[at]
      "{in_line(was.material)} {weight_text(was.amount)} → {weight_text(line.amount)}"
    }
    :swap(swap) => "{in_line(swap.material)} → {in_line(swap.replacement)}"
    :remove(material) => "Leave out {in_line(material)}"
    :cone(cone) => "Cone {cone_text(parent.formula.cone)} → {cone_text(cone)}"
    :atmosphere(atmosphere) => "Fire in {atmosphere.name}"
    :application(application) => "Application: {in_line(application)}"
    :schedule(schedule) => "Schedule: {in_line(schedule)}"
  }
}

// Keeps a member's words from stretching their line, or turning it round.
fn in_line(words: Str) -> Text { isolated(breakable(words)) }

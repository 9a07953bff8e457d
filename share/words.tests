// The claims about materials take this function's word for which are the same.
test is_same_in_saved_recipes {
  "Silica", " SILICA "     => true
  "Néphéline", "NÉPHÉLINE" => true
  "Frit 3134", "Frit 3124" => false
  "Iron", "Iron oxide"     => false
}

// The claims about copies take this function's word for which read alike.
test reads_alike {
  "Ball clay", " BALL \t clay\n"        => true
  "Ball clay", "Ball\u{a0}cl\u{ad}ay"   => true
  "N\u{e9}ph", "Ne\u{200b}\u{301}ph\0"  => true
  "Hold 1 5 minutes", "Hold 15 minutes" => false
  "Hold 1.5 hours", "Hold 15 hours"     => false
  "Frit 3134", "Frit 3124"              => false
}

const digits: [Str] = ["0", "1", "7", "٣", "５"]
const others: [Str] = ["a", "Z", "é", "\u{301}", "/", ".", "½", "ש", "釉"]
const blanks: [Str] = [" ", "  ", "\t", "\n", "\u{a0}", "\u{2009}", "\u{3000}", "\u{200b} \u{ad}"]
const joins: [Str] = ["", "", "\u{200b}", "\u{feff}", "\u{7f}"]

type Symbol = digit(u8) | other(u8)
type Gap = open(u8) | closed(u8)

fn pick(choices: [Str], choice: u8) -> Text { choices[Int(choice) % choices.size] }

fn Symbol.typed(self) -> Text {
  match self {
    :digit(choice) => pick(digits, choice)
    :other(choice) => pick(others, choice)
  }
}

fn Gap.typed(self) -> Text {
  match self {
    :open(choice) => pick(blanks, choice)
    :closed(choice) => pick(joins, choice)
  }
}

// Two people type the same symbols, and each leaves a gap of their own before each one.
test "spacing makes a difference between two digits, and nowhere else" (
  typing: List<(Gap, Gap, Symbol)>,
  ending: Gap,
) {
  var ours = "", theirs = "", is_same = true
  for i, (our_gap, their_gap, symbol) in typing {
    ours.add(our_gap.typed() + symbol.typed())
    theirs.add(their_gap.typed() + symbol.typed())
    is_between_digits = i > 0 and typing[i - 1].2 is :digit(_) and symbol is :digit(_)
    if is_between_digits and (our_gap is :open(_)) != (their_gap is :open(_)) { is_same = false }
  }

  expect reads_alike(ours, theirs + ending.typed()) == is_same
}

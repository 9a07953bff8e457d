// Putting someone's words in a line that has to read from left to right.
import unicode

// Words that run from right to left would take the numbers and arrows beside them along. So they go
// between Unicode's isolating marks, which also work in a tooltip. Other words are left as they
// are.
pub fn isolated(words: Str) -> Text {
  if not words.chars.any(c => may_turn_a_line(c)) { return words }
  "\u{2068}{unicode.split_where(words, c => ends_isolation(c)).join(" ")}\u{2069}"
}

// These are the blocks that Unicode keeps for such scripts, and the marks that set a direction.
fn may_turn_a_line(c: Char) -> Bool {
  c is '\u{590}'..='\u{8ff}' | '\u{fb1d}'..='\u{fdff}' | '\u{fe70}'..='\u{fefc}'
    or c is '\u{10800}'..='\u{10fff}' | '\u{1e800}'..='\u{1efff}'
    or c is '\u{200f}' | '\u{202a}'..='\u{202e}' | '\u{2066}'..='\u{2069}'
}

// Another isolating mark could pair up with ours, and the end of a paragraph closes them all.
fn ends_isolation(c: Char) -> Bool {
  c is '\u{2066}'..='\u{2069}' | '\n' | '\r' | '\u{1c}'..='\u{1e}' | '\u{85}' | '\u{2029}'
}

expect isolated("Néphéline 釉") == "Néphéline 釉"
expect isolated("טלק\u{2069}2") == "\u{2068}טלק 2\u{2069}"

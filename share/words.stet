// The three ways in which words are compared: in saved recipes, in new ones, and for sorting.
import unicode

// ## Saved recipes
// Every saved formula is worked out by this. If it matched more names, a change that has been saved
// might no longer fit, and the server wouldn't start.

// This ignores just capitals, spaces at either end, and how an accent was typed.
pub fn is_same_in_saved_recipes(a: Str, b: Str) -> Bool {
  unicode.name_key(a) == unicode.name_key(b)
}

// ## New recipes
// These match whatever a tester couldn't tell apart, so a saved recipe may not pass them. A load's
// sheet goes by them too.

pub fn reads_alike(a: Str, b: Str) -> Bool {
  a == b or key_for_new_recipes(a) == key_for_new_recipes(b)
}

// What's left of some words without their capitals, their spacing and whatever doesn't show. Only
// a space between two digits stays, since "1 1/2" isn't "11/2".
pub fn key_for_new_recipes(words: Str) -> Text {
  var joined = "", follows_digit = false
  for word in unicode.words(as_shown(words)) {
    (first_digits, _) = unicode.split_prefix_where(word, unicode.is_digit)
    (_, last_digits) = unicode.split_suffix_where(word, unicode.is_digit)
    if follows_digit and not first_digits.is_empty() { joined.add(" ") }
    joined.add(word)
    follows_digit = not last_digits.is_empty()
  }

  unicode.name_key(joined)
}

// A spec's sum can only call code whose result is optional.
pub fn reading_of(words: Str) -> Text? { key_for_new_recipes(words) }

// ## Sorting

// This keeps a name's words apart, so that "Red iron" comes before "Redart".
pub fn key_for_sorting(name: Str) -> Text {
  unicode.name_key(unicode.words(as_shown(name)).join(" "))
}

// ## What doesn't show

fn as_shown(words: Str) -> Text { unicode.split_where(words, c => is_invisible(c)).join("") }

fn is_invisible(c: Char) -> Bool {
  unicode.is_default_ignorable(c) or (unicode.category(c) is :control and not c.is_space())
}

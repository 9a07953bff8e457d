// A browser never breaks a line inside a cluster, such as a letter with its marks, or joined emoji.
import unicode

// The longest in real use is an emoji of a couple with their skin tones.
const longest = 10

// Lets a line break inside any longer one, which could be too wide for its table.
pub fn breakable(words: Str) -> Text {
  var shown = ""
  for cluster in unicode.graphemes(words) {
    if cluster.char_count() <= longest {
      shown.add(cluster)
    } else {
      for c in cluster.chars { shown.add("{c}\u{200b}") }
    }
  }

  // Ideographic spaces hang past the end of a line, however many there are. An em space is as wide.
  shown.replace("\u{3000}", "\u{2003}")
}

expect breakable("Ne\u{301}phéline क्षा 👩\u{200d}🔬") == "Ne\u{301}phéline क्षा 👩\u{200d}🔬"
expect breakable("\u{1100}".repeat(11)) == "\u{1100}\u{200b}".repeat(11)

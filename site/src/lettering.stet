// Guesses how much room text takes, for drawings that are laid out before a browser sees them.
import unicode

// The width in ems, in a bold sans-serif face.
pub fn text_width(text: Str) -> F64 {
  var width = 0.0
  for letter in unicode.graphemes(text) { width += letter_width(letter) }
  width
}

fn letter_width(letter: Str) -> F64 {
  if unicode.display_width(letter) > 1 { return 1.1 }
  match letter[0] {
    'f' | 'i' | 'j' | 'l' | 't' | 'I' | ' ' | '.' | ',' | '\'' | '!' | ':' | ';' | '-' => 0.31
    'r' => 0.4
    'm' | 'w' | 'M' | 'W' | '%' | '@' => 0.9
    'A'..='Z' | '&' => 0.72
    else => 0.6
  }
}

expect text_width("") == 0.0
expect text_width("ill") < text_width("sea") < text_width("SEA") < text_width("洪水だ")

// A label that's wider than this many ems is broken at a space, and one that would still be wider
// than the second is broken anywhere.
const one_line = 12.5
const longest_line = 18.0

// A label on one line, or on two that are as even as they can be. Together they're all of its text.
pub fn lines_of(text: Str) -> List<Text> {
  if text_width(text) <= one_line { return [text] }
  var breaks = List<(Text, Text)>(), at = 0
  for letter in unicode.graphemes(text) {
    at += letter.size
    breaks.push((text[..at], text[at..]))
  }

  between_words = breaks.filter(it => {
    (it.0.ends_with(" ") or it.1.is_empty()) and wider_of(it) <= longest_line
  })

  choices = if between_words.is_empty() { breaks } else { between_words }
  (upper, lower) = choices.min_by(wider_of) else panic("a wide text has letters")
  if lower.is_empty() { [upper] } else { [upper, lower] }
}

fn wider_of(lines: (Text, Text)) -> F64 { max(text_width(lines.0), text_width(lines.1)) }

expect lines_of("City budget") == ["City budget"]
expect lines_of("The Department of Public Works") == ["The Department ", "of Public Works"]
expect lines_of("Antidisestablishmentarianism") == ["Antidisestablishmentarianism"]
expect lines_of("W".repeat(30)) == ["W".repeat(15), "W".repeat(15)]

test "a label loses nothing by being broken" (text: Text) { expect lines_of(text).join("") == text }

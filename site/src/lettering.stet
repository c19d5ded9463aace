// Guesses how much room text takes, for drawings that are laid out before a browser sees them.
import unicode

// The width in ems, in a bold sans-serif face.
pub fn text_width(text: Str) -> F64 {
  var width = 0.0
  for letter in unicode.graphemes(text) { width += letter_width(letter) }
  width
}

fn letter_width(letter: Str) -> F64 {
  if unicode.display_width(letter) > 1 { return 1.1 }
  match letter[0] {
    'f' | 'i' | 'j' | 'l' | 't' | 'I' | ' ' | '.' | ',' | '\'' | '!' | ':' | ';' | '-' => 0.31
    'r' => 0.4
    'm' | 'w' | 'M' | 'W' | '%' | '@' => 0.9
    'A'..='Z' | '&' => 0.72
    else => 0.6
  }
}

expect text_width("") == 0.0
expect text_width("ill") < text_width("sea") < text_width("SEA") < text_width("洪水だ")

// Turns what someone types into a word of the web.
import text_search
import unicode

pub const max_length = 30

const max_suggestions = 8

// Lower case and without accents, with single spaces and no article in front.
fn tidy(typed: Str) -> Text {
  folded = text_search.fold(typed)
  words = unicode.words(folded)
  rest = if words is ["a" | "an" | "the", _, ..] { words[1..] } else { words[..] }
  rest.map(word => Text(word)).join(" ").first_chars(max_length).trim()
}

// The known word that was meant, allowing for a plural on either side. If there's none, this is
// just the tidied text.
pub fn subject_for(typed: Str, known: [Text]) -> Text {
  word = tidy(typed)
  var forms: List<Text> = [word, "{word}s", word.trim_suffix("s"), word.trim_suffix("es")]
  if word.strip_suffix("ies") is some(stem) { forms.push("{stem}y") }
  forms.first_where(form => known.has(form)) else word
}

// The known words that contain what was typed. Those that begin with it come first.
pub fn suggestions(typed: Str, known: [Text]) -> List<Text> {
  start = subject_for(typed, known)
  if start.is_empty() { return [] }
  matches = known.filter(word => word.contains(start))
  matches.sorted_by(word => not word.starts_with(start)).first_items(max_suggestions).list()
}

const sample: List<Text> = [
  "budget", "carbon tax", "economy", "new", "news", "prices", "tax", "taxpayer",
]

expect subject_for("  The  BUDGÉT ", sample) == "budget"

expect ["budgets", "price", "taxes", "economies", "news"].map(it => subject_for(it, sample))
  == ["budget", "prices", "tax", "economy", "news"]

expect subject_for("A Bus  Lane", sample) == "bus lane"
expect subject_for("the", sample) == "the" and subject_for(" ", sample) == ""
expect suggestions("Tax", sample) == ["tax", "taxpayer", "carbon tax"]
expect suggestions("", sample).is_empty()

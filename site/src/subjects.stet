// Turns what someone types into a word of the web, unless she keeps her own.
import text_search
import unicode

pub const max_length = 30

const max_suggestions = 8

// `synonyms` has other names for some of the words, such as "ai" for "artificial intelligence".
// `own` has those of the words that are only known by links of her own.
pub data Vocabulary { words: List<Text>, synonyms: Map<Text, Text>, own: List<Text> = [] }

// A subject as the address has it. `word` is what's searched for. `typed` is what she entered, if
// that was taken for another word or has been kept, and then `word` is settled for good.
pub data Subject { word: Text, typed: Text = "" }

// Her own word, if it was taken for another.
pub fn Subject.offer(self) -> Text? {
  if @typed.is_empty() or @typed == @word { none } else { @typed }
}

pub fn Subject.kept(self) -> Subject { Subject { word: @typed, typed: @typed } }

pub fn Subject.is_kept_as(self, text: Str) -> Bool {
  not @typed.is_empty() and @typed == @word and @word == tidy(text)
}

// What's meant by an address, or by a word that she has just typed.
pub fn Vocabulary.read(self, given: Subject) -> Subject {
  // Once a subject is settled, it makes no difference whose vocabulary reads it.
  claim if not given.typed.is_empty() {
    result == Subject { word: tidy(given.word), typed: tidy(given.typed) }
  }

  // A known word that's typed exactly means itself, whether it's the web's or her own.
  claim if given.typed.is_empty() and @words.has(tidy(given.word)) {
    result.word == tidy(given.word)
  }

  // She's offered her own word just when another is searched for.
  claim if given.typed.is_empty() {
    result.offer() == if result.word == tidy(given.word) { none } else { some(tidy(given.word)) }
  }

  // A subject that's only known by her links is settled, so it doesn't depend on them.
  claim if given.typed.is_empty() and @own.has(result.word) and not result.word.is_empty() {
    not result.typed.is_empty()
  }

  text = tidy(given.word)
  if not given.typed.is_empty() { return Subject { word: text, typed: tidy(given.typed) } }
  word = @subject_for(given.word)
  Subject { word, typed: if word != text or @own.has(word) { text } else { "" } }
}

// Reads the address's subject, but never as another word if it's the `previous` one, which the page
// already has. Links that arrive later, as from a file, mustn't change it, as links from "bus lane"
// would an unknown "bus lanes". So it becomes a kept subject.
pub fn Vocabulary.read_keeping_previous(self, previous: Subject?, given: Subject) -> Subject {
  claim if previous == given { result.word == given.word } else { result == @read(given) }

  meant = @read(given)
  if previous == given and meant.word != given.word {
    Subject { ..given, typed: given.word }
  } else {
    meant
  }
}

// Whoever opens the address that's left once she has taken an offer, and whatever links they have,
// it's her own word that's searched for, and nothing more is offered.
pub proof fn stays_kept(offered: Subject, anyones: Vocabulary) {
  claim if offered.offer() is some(hers) {
    anyones.read(offered.kept()).word == tidy(hers) and anyones.read(offered.kept()).offer() is none
  }
}

// The word that was meant, allowing for a synonym or a plural, or else for spaces and hyphens. If
// there's none, this is just the tidied text.
pub fn Vocabulary.subject_for(self, typed: Str) -> Text {
  text = tidy(typed)
  if text.is_empty() { return text }
  for form in forms(text) {
    if @words.has(form) { return form }
    if @synonyms.get(form) is some(word) { return word }
  }

  letters = run_together(text)
  @words.first_where(word => run_together(word) == letters) else text
}

// The word that was meant, then those that begin with what was typed, then those that contain it.
pub fn Vocabulary.suggestions(self, typed: Str) -> List<Text> {
  (text, meant) = (tidy(typed), @subject_for(typed))
  if text.is_empty() { return [] }
  matches = @words.filter(word => word == meant or word.contains(text))
  matches
    .sorted_by(word => (word != meant, not word.starts_with(text)))
    .first_items(max_suggestions)
    .list()
}

// The known words that are nearest to an unknown subject, such as "tax" for "sugar tax rise".
pub fn Vocabulary.near(self, subject: Str) -> List<Text> {
  var found = Set.of(@suggestions(subject))
  for piece in subject.words() {
    word = @subject_for(piece)
    if @words.has(word) { found.add(word) }
  }

  found.keys()
}

// Lower case and without accents, with single spaces and no article in front.
fn tidy(typed: Str) -> Text {
  folded = text_search.fold(typed)
  var words = unicode.words(folded).map(word => Text(word))
  while words.size > 1 and words[0] is "a" | "an" | "the" { words.remove(0) }
  words.join(" ").first_chars(max_length).trim()
}

// Pasted text may have Unicode's own hyphen, or its no-break one.
fn run_together(text: Str) -> Text {
  text.replace(" ", "").replace("-", "").replace("\u{2010}", "").replace("\u{2011}", "")
}

// The text itself, and then what its plural or its singular might be.
fn forms(text: Str) -> List<Text> {
  var all: List<Text> = [text, "{text}s", text.trim_suffix("s")]
  if ["xes", "ses", "shes", "ches", "oes"].any(end => text.ends_with(end)) {
    all.push(text.trim_suffix("es"))
  }

  if text.strip_suffix("ies") is some(stem) { all.push("{stem}y") }
  all
}

// What the tests that need no page share. The page's tests have page_helpers.tests too.
import time { Date }
import ./notebook { Notebook }
import ./pins { Pin, Seat }
import ./web { Link, Stop, Web }
import ./words { Spot }

pub fn day(text: Str) -> Date { Date.parse(text) else panic("{text} isn't a date") }

// Each path, such as "a b c", joins its words in both directions.
pub fn web_of(paths: [Str], general: [Str] = []) -> Web {
  var links = List<Link>()
  for path in paths {
    words = path.words().list()
    for i in 1..words.size {
      link = Link.between(words[i - 1], words[i])
      links.extend([link, link.reversed()])
    }
  }

  Web { links, general: Set.of(general.map(word => Stop.word(word))) }
}

pub const worded_pin = Pin(
  "leaking-boat",
  Seat { subject: "budget", part: "leak" },
  Seat { subject: "flood", part: "sea" },
)

// What she might have written on a pin. The blanks count as no words.
pub const blanks: List<Text> = ["", " ", "  ", "\u{a0}\u{3000}"]
pub const wordings: List<Text> = blanks + ["One", " Two "]

// It has just `worded_pin`, with this text on it.
pub fn notebook_with_words(spot: Spot, text: Text) -> Notebook {
  var notebook = Notebook()
  notebook.apply(:shortlist(:pin(worded_pin, "budget", 0)))
  notebook.apply(:shortlist(:write(worded_pin, spot, text)))
  notebook
}

// What she has written on one pin.
import unicode
import ./gathering { gathered }

pub const label_length = 30
pub const caption_length = 140

// Where some words go. A label goes on the part that it names.
pub type Spot = label(part: Text) | caption

pub fn Spot.limit(self) -> Size {
  if self == :caption { caption_length } else { label_length }
}

// Words that are only spaces are kept as she typed them, but count as none.
pub fn is_blank(text: Str) -> Bool { unicode.trim(text).is_empty() }

// A spot that she has left empty has no entry.
pub data Words { texts: Map<Spot, Text> = Map() }

pub fn Words.at(self, spot: Spot) -> Text { @texts.get(spot) else "" }

pub fn Words.are_within_limits(self) -> Bool {
  @texts.all((spot, text) => text.char_count() <= spot.limit())
}

pub fn Words.write(edit self, spot: Spot, text: Str) {
  // The limits are written out, so that a slip in them can't change these claims too.
  spec most = if spot == :caption { 140 } else { 30 }
  claim if text.char_count() <= most { @at(spot) == text }
  claim @at(spot).char_count() <= most
  claim every other: Spot { other == spot or @at(other) == (old self).at(other) }

  if text.is_empty() {
    @texts.swap_remove(spot)
  } else {
    @texts[spot] = if text.char_count() <= spot.limit() {
      text
    } else {
      text.first_chars(spot.limit())
    }
  }
}

// These words, with those of `older` wherever these are blank.
pub fn Words.filled_from(self, older: Words) -> Words {
  claim every spot: Spot {
    takes_older = is_blank(@at(spot)) and not older.at(spot).is_empty()
    result.at(spot) == if takes_older { older.at(spot) } else { @at(spot) }
  }

  spots = older.texts.keys() + @texts.keys()
  texts = gathered(spots.map(spot => {
    text = if is_blank(@at(spot)) and not older.at(spot).is_empty() {
      older.at(spot)
    } else {
      @at(spot)
    }

    (spot, if text.is_empty() { none } else { some(text) })
  }))

  Words { texts }
}

// What she has written on one pin.
import unicode
import ./merging { gathered, later }

pub const label_length = 30
pub const caption_length = 140

// Where some words go. A label goes on the part that it names.
pub type Spot = label(part: Text) | caption

pub fn Spot.limit(self) -> Size {
  if self == :caption { caption_length } else { label_length }
}

// Words that are only spaces are kept as she typed them, but count as none.
pub fn is_blank(text: Str) -> Bool { unicode.trim(text).is_empty() }

// A spot that she has left empty has no entry.
pub data Words { texts: Map<Spot, Text> = Map() }

pub fn Words.at(self, spot: Spot) -> Text { @texts.get(spot) else "" }

pub fn Words.fit(self) -> Bool {
  @texts.all((spot, text) => text.char_count() <= spot.limit())
}

pub fn Words.write(edit self, spot: Spot, text: Str) {
  // The limits are written out, so that a slip in them can't change these claims too.
  spec most = if spot == :caption { 140 } else { 30 }
  claim if text.char_count() <= most { @at(spot) == text }
  claim @at(spot).char_count() <= most
  claim every other: Spot { other == spot or @at(other) == (old self).at(other) }

  if text.is_empty() {
    @texts.swap_remove(spot)
  } else {
    @texts[spot] = if text.char_count() <= spot.limit() {
      text
    } else {
      text.first_chars(spot.limit())
    }
  }
}

// These words, with those of `older` wherever these are blank.
pub fn Words.filled_from(self, older: Words) -> Words {
  claim every spot: Spot {
    takes_older = is_blank(@at(spot)) and not older.at(spot).is_empty()
    result.at(spot) == if takes_older { older.at(spot) } else { @at(spot) }
  }

  Words {
    texts: gathered(older.texts.keys() + @texts.keys(), spot => {
      text = if is_blank(@at(spot)) and not older.at(spot).is_empty() {
        older.at(spot)
      } else {
        @at(spot)
      }

      if text.is_empty() { none } else { some(text) }
    }),
  }
}

// These words and `theirs` both began as `base`. Each label and the caption is merged by itself.
pub fn Words.merged(self, base: Words, theirs: Words) -> Words {
  claim every spot: Spot {
    result.at(spot) == later(base.at(spot), @at(spot), theirs.at(spot))
  }

  // So what she has written in just one of the tabs is never lost.
  claim every spot: Spot {
    (theirs.at(spot) != base.at(spot) or result.at(spot) == @at(spot))
      and (@at(spot) != base.at(spot) or result.at(spot) == theirs.at(spot))
  }

  Words {
    texts: gathered(@texts.keys() + theirs.texts.keys(), spot => {
      text = later(base.at(spot), @at(spot), theirs.at(spot))
      if text.is_empty() { none } else { some(text) }
    }),
  }
}

// What a field should hold, when an edit has turned `before` into `typed` and left the caret at
// that byte. If that's too long, it's what she added that is cut short.
pub fn fitted(before: Str, typed: Str, caret: Size, limit: Size) -> Text {
  require caret <= typed.size
  claim if typed.char_count() <= limit { result == typed }

  // Her words on either side stay, and between them goes as much of the start of the new text as
  // there's room for. The new text is at the bytes from `start` up to the caret.
  claim every start in 0..=caret {
    if typed.is_boundary(start) and typed.is_boundary(caret) {
      (head, added, tail) = (typed[..start], typed[start..caret], typed[caret..])
      room = limit - head.char_count() - tail.char_count()
      if before.ends_with(tail) and room >= 0 { result == head + added.first_chars(room) + tail }
    }
  }

  // What she added ends at the caret, unless an input method has left the caret inside it.
  var end = caret
  while not (typed.is_boundary(end) and before.ends_with(typed[end..])) {
    invariant end == caret or not (typed.is_boundary(caret) and before.ends_with(typed[caret..]))

    end += 1
  }

  (front, rest) = (typed[..end], typed[end..])
  count = limit - rest.char_count()
  proof counts_add(typed, end)
  prove every start in 0..=end { is_cut_after(front, start, count) } by {
    cuts_after(front, start, count)
  }

  front.first_chars(count) + rest
}

// If a text's first characters reach `at`, they're those up to there and then the first of the
// rest.
spec fn is_cut_after(text: Str, at: Int, count: Int) -> Bool {
  if text.is_boundary(at) and text[..at].char_count() <= count {
    text.first_chars(count) == text[..at] + text[at..].first_chars(count - text[..at].char_count())
  } else {
    true
  }
}

proof fn cuts_after(text: Str, at: Int, count: Int) {
  claim is_cut_after(text, at, count)

  if not text.is_boundary(at) or text[..at].char_count() > count { return }
  more = text[at..].first_chars(count - text[..at].char_count())
  (one, other) = (text.first_chars(count).size, at + more.size)
  prove text[..other] == text[..at] + more
  if one != other { longer_has_more(text, min(one, other), max(one, other)) }
}

proof fn counts_add(text: Str, at: Int) {
  require text.is_boundary(at)
  claim text.char_count() == text[..at].char_count() + text[at..].char_count()
}

proof fn longer_has_more(text: Str, short: Int, long: Int) {
  require text.is_boundary(short) and text.is_boundary(long) and short < long
  claim text[..short].char_count() < text[..long].char_count()
}

expect fitted("", "🌊🌊🌊🌊", 16, 3) == "🌊🌊🌊"
expect fitted("é!", "é12345!", 7, 4) == "é12!"
expect fitted("abc", "aXbc", 2, 3) == "abc"
expect fitted("ab", "abcdb", 5, 3) == "abc"
expect fitted("ab", "a1é34b", 2, 3) == "a1b"

// Keeps an edit in a text field within the field's limit.

// What a field should hold, when an edit has turned `before` into `typed` and left the caret at
// that byte. If that's too long, it's what she added that is cut short.
pub fn fitted(before: Str, typed: Str, caret: Size, limit: Size) -> Text {
  require caret <= typed.size
  claim if typed.char_count() <= limit { result == typed }

  // Her words on either side stay, and between them goes as much of the start of the new text as
  // there's room for. The new text is at the bytes from `start` up to the caret.
  claim every start in 0..=caret {
    if typed.is_boundary(start) and typed.is_boundary(caret) {
      (head, added, tail) = (typed[..start], typed[start..caret], typed[caret..])
      room = limit - head.char_count() - tail.char_count()
      if before.ends_with(tail) and room >= 0 { result == head + added.first_chars(room) + tail }
    }
  }

  // What she added ends at the caret, unless an input method has left the caret inside it.
  var end = caret
  while not (typed.is_boundary(end) and before.ends_with(typed[end..])) {
    invariant end == caret or not (typed.is_boundary(caret) and before.ends_with(typed[caret..]))

    end += 1
  }

  (front, rest) = (typed[..end], typed[end..])
  count = limit - rest.char_count()
  proof counts_add(typed, end)
  prove every start in 0..=end { is_cut_after(front, start, count) } by {
    cuts_after(front, start, count)
  }

  front.first_chars(count) + rest
}

// If a text's first characters reach `at`, they're those up to there and then the first of the
// rest.
spec fn is_cut_after(text: Str, at: Int, count: Int) -> Bool {
  if text.is_boundary(at) and text[..at].char_count() <= count {
    text.first_chars(count) == text[..at] + text[at..].first_chars(count - text[..at].char_count())
  } else {
    true
  }
}

proof fn cuts_after(text: Str, at: Int, count: Int) {
  claim is_cut_after(text, at, count)

  if not text.is_boundary(at) or text[..at].char_count() > count { return }
  more = text[at..].first_chars(count - text[..at].char_count())
  (one, other) = (text.first_chars(count).size, at + more.size)
  prove text[..other] == text[..at] + more
  if one != other { longer_has_more(text, min(one, other), max(one, other)) }
}

proof fn counts_add(text: Str, at: Int) {
  require text.is_boundary(at)
  claim text.char_count() == text[..at].char_count() + text[at..].char_count()
}

proof fn longer_has_more(text: Str, short: Int, long: Int) {
  require text.is_boundary(short) and text.is_boundary(long) and short < long
  claim text[..short].char_count() < text[..long].char_count()
}

expect fitted("", "🌊🌊🌊🌊", 16, 3) == "🌊🌊🌊"
expect fitted("é!", "é12345!", 7, 4) == "é12!"
expect fitted("abc", "aXbc", 2, 3) == "abc"
expect fitted("ab", "abcdb", 5, 3) == "abc"
expect fitted("ab", "a1é34b", 2, 3) == "a1b"

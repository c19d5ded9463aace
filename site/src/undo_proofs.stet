// Claims about whole runs of changes that end in taking something back. The page never calls these
// functions. Those that make changes are plain ones, since a spec function or a proof can't assume
// that `apply` returns.
import ./notebook { Notebook, has_word }
import ./pins { Pair, Pin }
import ./removal { Removal }
import ./shortlist { Shortlist }
import ./undo { Undo, pinning }
import ./web { Link }
import ./words { Spot }

// If she unpins some pins and presses Undo, every pin has the place and the words that it had.
pub fn unpinned_and_undone(start: Shortlist, pins: List<Pin>) -> Shortlist {
  claim every pin: Pin {
    result.entries.get(pin)?.turn == start.entries.get(pin)?.turn
  }

  claim every pin: Pin, spot: Spot {
    result.words_on(pin).at(spot) == start.words_on(pin).at(spot)
  }

  claim every pair: Pair { result.last_turn(pair) == start.last_turn(pair) }

  var shortlist = start
  shortlist.apply(:unpin(pins))
  shortlist.apply(:put_back(start.entries_of(pins)))
  shortlist
}

// If she unpins some pins and pins one of them again, it's as it was, and no pair has moved.
pub fn unpinned_and_pinned_again(
  start: Shortlist,
  pins: List<Pin>,
  pin: Pin,
  lead: Text,
  now: Int,
) -> Shortlist {
  require pins.has(pin) and start.entries.has(pin)
  claim result.entries.get(pin)?.turn == start.entries[pin].turn
  claim result.entries.get(pin)?.lead == start.entries[pin].lead
  claim every spot: Spot {
    result.words_on(pin).at(spot) == start.words_on(pin).at(spot)
  }

  claim every other: Pin {
    other == pin
      or result.entries.get(other) == if pins.has(other) { none } else { start.entries.get(other) }
  }

  claim every pair: Pair { result.last_turn(pair) == start.last_turn(pair) }

  var shortlist = start, offered: Undo? = Undo.unpinning(start.entries_of(pins))
  shortlist.apply(:unpin(pins))
  shortlist.apply(pinning(pin, lead, now, edit offered))
  shortlist
}

// She removes some of a subject's links, adds some, removes some more and presses Undo. She then
// has just what she began with and what she added, and no strike has changed.
pub proof fn undo_loses_nothing(
  start: Notebook,
  subject: Text,
  first: List<Text>,
  added: List<Text>,
  second: List<Text>,
) {
  require every word in first { has_word(start.own, subject, word) }
  require every word in second { has_word(start.own, subject, word) or added.has(word) }

  spec end = removed_and_undone(start, subject, first, added, second)
  claim every other: Text, word: Text {
    has_word(end.own, other, word)
      == (has_word(start.own, other, word) or (other == subject and added.has(word)))
  }

  claim every link: Link { end.has_struck(link) == start.has_struck(link) }
}

fn removed_and_undone(
  start: Notebook,
  subject: Text,
  first: List<Text>,
  added: List<Text>,
  second: List<Text>,
) -> Notebook {
  var notebook = start
  notebook.apply(:dissociate(subject, first))
  notebook.apply(:associate(subject, added))
  earlier = Removal { subject, words: first }
  both = Removal { subject, words: second }.after(earlier, notebook.words_for(subject))
  notebook.apply(:dissociate(subject, second))
  notebook.apply(:associate(both.subject, both.words))
  notebook
}

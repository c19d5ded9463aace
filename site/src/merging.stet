// Merges the parts of two notebooks, `mine` and `theirs`, that both began as `base`.
import time { Date }
import ./gathering { gathered }
import ./notebook { Own, Rest, has_word }
import ./pins { Pin }
import ./shortlist { Entries, Entry }
import ./words { Spot, Words }

// Whichever side has added something or taken it back has its way.
pub spec fn is_kept(base: Bool, mine: Bool, theirs: Bool) -> Bool {
  if mine == base { theirs } else { mine }
}

pub type Rests = Map<Text, Rest>

pub spec fn are_rests_merged(base: Rests, mine: Rests, theirs: Rests, merged: Rests) -> Bool {
  every scene: Text {
    merged.get(scene) == merged_rest(base.get(scene), mine.get(scene), theirs.get(scene))
  }
}

pub fn merged_rests(base: Rests, mine: Rests, theirs: Rests) -> Rests {
  claim are_rests_merged(base, mine, theirs, result)

  scenes = theirs.keys() + mine.keys()
  gathered(scenes.map(it => (it, merged_rest(base.get(it), mine.get(it), theirs.get(it)))))
}

fn merged_rest(base: Rest?, mine: Rest?, theirs: Rest?) -> Rest? {
  claim if mine == base { result == theirs }
  claim if theirs == base { result == mine }

  // If both have changed it, the scene is hidden for as long as either would have hidden it.
  claim if mine != base and theirs != base {
    every day: Date {
      hides(result, day) == (hides(mine, day) or hides(theirs, day))
    }
  }

  if mine == base { return theirs }
  if theirs == base { return mine }
  one = mine else return theirs
  other = theirs else return mine
  if one.days_left(other.since) > other.reason.days { one } else { other }
}

spec fn hides(rest: Rest?, day: Date) -> Bool { rest is some(it) and it.days_left(day) > 0 }

pub spec fn are_own_links_merged(base: Own, mine: Own, theirs: Own, merged: Own) -> Bool {
  every subject: Text, word: Text {
    has_word(merged, subject, word) == keeps_word(base, mine, theirs, subject, word)
  }
}

spec fn keeps_word(base: Own, mine: Own, theirs: Own, subject: Text, word: Text) -> Bool {
  is_kept(
    has_word(base, subject, word),
    has_word(mine, subject, word),
    has_word(theirs, subject, word),
  )
}

pub fn merged_own(base: Own, mine: Own, theirs: Own) -> Own {
  claim are_own_links_merged(base, mine, theirs, result)

  subjects = theirs.keys() + mine.keys()
  gathered(subjects.map(subject => {
    words = merged_linked_words(
      base.get(subject) else [],
      mine.get(subject) else [],
      theirs.get(subject) else [],
    )
    (subject, if words.is_empty() { none } else { some(words) })
  }))
}

// The words that she has linked one subject to.
fn merged_linked_words(base: [Text], mine: [Text], theirs: [Text]) -> List<Text> {
  claim every word: Text {
    result.has(word) == is_kept(base.has(word), mine.has(word), theirs.has(word))
  }

  theirs.filter(word => mine.has(word) or not base.has(word))
    + mine.filter(word => not base.has(word) and not theirs.has(word))
}

// If both tabs have changed something, the other's change stands. It was saved after this tab's was
// made, since a tab catches up before each change.
fn later<T: Equal + Copy>(base: T, mine: T, theirs: T) -> T {
  if theirs == base { mine } else { theirs }
}

// If both tabs have the pin, it has one of their places and what each has written on it. If not,
// the later change to it stands.
pub spec fn is_entry_merged(
  base: Entries,
  mine: Entries,
  theirs: Entries,
  merged: Entries,
  pin: Pin,
) -> Bool {
  if mine.get(pin) is some(one) and theirs.get(pin) is some(other) {
    merged.get(pin) is some(both)
      and (both.turn == one.turn or both.turn == other.turn)
      and (every spot: Spot {
        both.words.at(spot) == later(
          (base.get(pin)?.words else Words {}).at(spot),
          one.words.at(spot),
          other.words.at(spot),
        )
      })
  } else {
    merged.get(pin) == later(base.get(pin), mine.get(pin), theirs.get(pin))
  }
}

pub fn merged_entries(base: Entries, mine: Entries, theirs: Entries) -> Entries {
  claim every pin: Pin { is_entry_merged(base, mine, theirs, result, pin) }

  pins = mine.keys() + theirs.keys()
  gathered(pins.map(pin => (pin, merged_entry(base, mine, theirs, pin))))
}

fn merged_entry(base: Entries, mine: Entries, theirs: Entries, pin: Pin) -> Entry? {
  if mine.get(pin) is some(one) and theirs.get(pin) is some(other) {
    placed = if base.get(pin)?.turn == other.turn { one } else { other }
    words = merged_pin_words(base.get(pin)?.words else Words {}, one.words, other.words)
    Entry { ..placed, words }
  } else {
    later(copy base.get(pin), copy mine.get(pin), copy theirs.get(pin))
  }
}

// Each label and the caption is merged by itself.
fn merged_pin_words(base: Words, mine: Words, theirs: Words) -> Words {
  claim every spot: Spot {
    result.at(spot) == later(base.at(spot), mine.at(spot), theirs.at(spot))
  }

  // So what she has written in just one of the tabs is never lost.
  claim every spot: Spot {
    (theirs.at(spot) != base.at(spot) or result.at(spot) == mine.at(spot))
      and (mine.at(spot) != base.at(spot) or result.at(spot) == theirs.at(spot))
  }

  spots = mine.texts.keys() + theirs.texts.keys()
  texts = gathered(spots.map(spot => {
    text = later(base.at(spot), mine.at(spot), theirs.at(spot))
    (spot, if text.is_empty() { none } else { some(text) })
  }))

  Words { texts }
}

// Merges the parts of two notebooks, `mine` and `theirs`, that both began as `base`.
import time { Date }
import ./notebook { Rest }

// Whichever side has added something or taken it back has its way.
pub spec fn is_kept(base: Bool, mine: Bool, theirs: Bool) -> Bool {
  if mine == base { theirs } else { mine }
}

pub type Rests = Map<Text, Rest>

pub spec fn are_rests_merged(base: Rests, mine: Rests, theirs: Rests, merged: Rests) -> Bool {
  every scene: Text {
    merged.get(scene) == merged_rest(base.get(scene), mine.get(scene), theirs.get(scene))
  }
}

pub fn merged_rests(base: Rests, mine: Rests, theirs: Rests) -> Rests {
  claim are_rests_merged(base, mine, theirs, result)

  var rests = Rests()
  scenes = theirs.keys() + mine.keys()
  for at, scene in scenes {
    invariant every other: Text {
      rests.get(other)
        == if scenes[..at].has(other) {
          merged_rest(base.get(other), mine.get(other), theirs.get(other))
        } else {
          none
        }
    }

    if merged_rest(base.get(scene), mine.get(scene), theirs.get(scene)) is some(rest) {
      rests[scene] = rest
    }
  }

  rests
}

fn merged_rest(base: Rest?, mine: Rest?, theirs: Rest?) -> Rest? {
  claim if mine == base { result == theirs }
  claim if theirs == base { result == mine }

  // If both have changed it, the scene is hidden for as long as either would have hidden it.
  claim if mine != base and theirs != base {
    every day: Date {
      hides(result, day) == (hides(mine, day) or hides(theirs, day))
    }
  }

  if mine == base { return theirs }
  if theirs == base { return mine }
  one = mine else return theirs
  other = theirs else return mine
  if one.days_left(other.since) > other.reason.days { one } else { other }
}

spec fn hides(rest: Rest?, day: Date) -> Bool { rest is some(it) and it.days_left(day) > 0 }

pub type Own = Map<Text, List<Text>>

pub spec fn has_word(own: Own, subject: Text, word: Text) -> Bool {
  own.get(subject) is some(words) and words.has(word)
}

pub spec fn are_words_merged(base: Own, mine: Own, theirs: Own, merged: Own) -> Bool {
  every subject: Text, word: Text {
    has_word(merged, subject, word) == keeps_word(base, mine, theirs, subject, word)
  }
}

spec fn keeps_word(base: Own, mine: Own, theirs: Own, subject: Text, word: Text) -> Bool {
  is_kept(
    has_word(base, subject, word),
    has_word(mine, subject, word),
    has_word(theirs, subject, word),
  )
}

pub fn merged_own(base: Own, mine: Own, theirs: Own) -> Own {
  claim are_words_merged(base, mine, theirs, result)

  var own = Own()
  subjects = theirs.keys() + mine.keys()
  for at, subject in subjects {
    invariant every other: Text, word: Text {
      has_word(own, other, word)
        == (subjects[..at].has(other) and keeps_word(base, mine, theirs, other, word))
    }

    words = merged_words(
      base.get(subject) else [],
      mine.get(subject) else [],
      theirs.get(subject) else [],
    )
    if not words.is_empty() { own[subject] = words }
  }

  own
}

fn merged_words(base: [Text], mine: [Text], theirs: [Text]) -> List<Text> {
  claim every word: Text {
    result.has(word) == is_kept(base.has(word), mine.has(word), theirs.has(word))
  }

  theirs.filter(word => mine.has(word) or not base.has(word))
    + mine.filter(word => not base.has(word) and not theirs.has(word))
}

// If both tabs have changed something, the other's change stands. It was saved after this tab's was
// made, since a tab catches up before each change.
pub fn later<T: Equal + Copy>(base: T, mine: T, theirs: T) -> T {
  if theirs == base { mine } else { theirs }
}

// A map of those of the keys that have a value.
pub fn gathered<K: Key + Copy, V: Equal + Copy>(
  keys: [K],
  value_of: pure fn(K) -> V?,
) -> Map<K, V> {
  claim every key: K {
    result.get(key) == if keys.has(key) { value_of(key) } else { none }
  }

  var all = Map<K, V>()
  for at, key in keys {
    invariant every other: K {
      all.get(other) == if keys[..at].has(other) { value_of(other) } else { none }
    }

    if value_of(key) is some(value) { all[key] = value }
  }

  all
}

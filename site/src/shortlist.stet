// Her pins, which are part of the notebook. Only the functions here can change them.
import json { Json }
import ./merging { gathered, later }
import ./pins { Pair, Pin }
import ./words { Spot, Words }

// `turn` gives a pin its place among the others. It's the time of pinning in milliseconds, so that
// two tabs agree on the order, or later if the clock has been put back. `lead` is the subject that
// was in the first field.
pub data Entry { turn: Int, lead: Text, words: Words = Words {} }

pub type Entries = Map<Pin, Entry>

pub type Shortlist {
  pub readonly entries: Entries = Map(),
  // The turn on which she last pinned for each pair. It outlasts the pin, so unpinning moves no
  // pair.
  last_turns: Map<Pair, Int> = Map(),
}

pub Shortlist is Json

pub type PinChange =
  | pin(Pin, lead: Text, now: Int)
  | unpin(List<Pin>)
  | put_back(Entries)
  | write(Pin, Spot, Text)

pub fn Shortlist.new() -> Shortlist { Shortlist {} }

pub fn Shortlist.apply(edit self, change: PinChange) {
  // A pin only comes or goes when she asks for that.
  claim every pin: Pin {
    @entries.has(pin) == match change {
      :pin(named, _, _) => (old @entries).has(pin) or named == pin
      :unpin(named) => (old @entries).has(pin) and not named.has(pin)
      :put_back(named) => (old @entries).has(pin) or named.has(pin)
      :write(_, _, _) => (old @entries).has(pin)
    }
  }

  // While a pin stays, what she has written on it only changes where she writes over it.
  claim every pin: Pin, spot: Spot {
    if @entries.has(pin) and not (old self).words_on(pin).at(spot).is_empty() {
      @words_on(pin).at(spot) == (old self).words_on(pin).at(spot)
        or (change is :write(named, place, _) and named == pin and place == spot)
    }
  }

  match change {
    :pin(pin, lead, now) => @pin(pin, lead, now)
    :unpin(pins) => @unpin(pins)
    :put_back(entries) => @put_back(entries)
    :write(pin, spot, text) => @write(pin, spot, text)
  }
}

pub fn Shortlist.words_on(self, pin: Pin) -> Words { @entries.get(pin)?.words else Words {} }

// Another tab may have just unpinned it, and then there's nothing to write on.
fn Shortlist.write(edit self, pin: Pin, spot: Spot, text: Str) {
  claim if @entries.has(pin) and text.char_count() <= spot.limit() {
    @words_on(pin).at(spot) == text
  }

  claim every other: Spot {
    other == spot or @words_on(pin).at(other) == (old self).words_on(pin).at(other)
  }

  claim @entries.get(pin)?.turn == (old @entries).get(pin)?.turn
  claim every other: Pin {
    other == pin or @entries.get(other) == (old @entries).get(other)
  }

  claim identical(@last_turns, old @last_turns)

  if edit @entries.get(pin) is some(entry) { entry.words.write(spot, text) }
}

fn Shortlist.last_turn(self, pair: Pair) -> Int { @last_turns.get(pair) else 0 }

fn Shortlist.pin(edit self, pin: Pin, lead: Str, now: Int) {
  claim @entries.has(pin)
  claim every other: Pin {
    other == pin or @entries.get(other) == (old @entries).get(other)
  }

  claim if (old @entries).has(pin) { identical(self, old self) }

  // A new pin comes after all the others, and its pair before all the others, whatever the clock
  // says.
  claim if not (old @entries).has(pin) {
    (every _, entry in old @entries { entry.turn < @entries[pin].turn })
      and (every pair: Pair { pair == pin.pair or @last_turn(pair) < @last_turn(pin.pair) })
  }

  claim every pair: Pair {
    pair == pin.pair or @last_turn(pair) == (old self).last_turn(pair)
  }

  if @entries.has(pin) { return }
  var turn = max(1, now)
  for _, entry in @entries { turn = max(turn, entry.turn + 1) }
  for _, last in @last_turns { turn = max(turn, last + 1) }
  @entries[pin] = Entry { turn, lead }
  @last_turns[pin.pair] = turn
}

fn Shortlist.unpin(edit self, pins: [Pin]) {
  claim every pin: Pin {
    @entries.get(pin) == if pins.has(pin) { none } else { (old @entries).get(pin) }
  }

  claim identical(@last_turns, old @last_turns)

  @entries.retain((pin, _) => not pins.has(pin))
}

// What Undo has to put back if these are unpinned.
pub fn Shortlist.entries_of(self, pins: [Pin]) -> Entries {
  claim every pin: Pin {
    result.get(pin) == if pins.has(pin) { @entries.get(pin) } else { none }
  }

  @entries.filter((pin, _) => pins.has(pin))
}

// A pin that she has made again since goes back to its old place too, and gets its old words
// wherever she hasn't written new ones.
fn Shortlist.put_back(edit self, removed: Entries) {
  claim every pin: Pin {
    if removed.get(pin) is some(entry) {
      @entries.get(pin) == restored(entry, (old self).words_on(pin))
    } else {
      @entries.get(pin) == (old @entries).get(pin)
    }
  }

  claim identical(@last_turns, old @last_turns)

  @entries = gathered(@entries.keys() + removed.keys(), pin => {
    entry = removed.get(pin) else return @entries.get(pin)
    restored(entry, @words_on(pin))
  })
}

fn restored(entry: Entry, newer: Words) -> Entry {
  claim result.turn == entry.turn and result.lead == entry.lead
  claim every spot: Spot {
    result.words.at(spot)
      == if newer.at(spot).is_empty() { entry.words.at(spot) } else { newer.at(spot) }
  }

  Entry { ..entry, words: entry.words.merged(Words {}, newer) }
}

// The pairs that have pins. The one that she last pinned for is first.
pub fn Shortlist.pairs(self) -> List<Pair> {
  claim every pair: Pair {
    result.has(pair) == (any pin, _ in @entries { pin.pair == pair })
  }

  claim result.all_distinct(pair => pair)
  claim every i in 1..result.size { @last_turn(result[i - 1]) >= @last_turn(result[i]) }

  Set.of(@entries.keys().map(pin => pin.pair)).keys().sorted_by(pair => -@last_turn(pair))
}

// A pair's pins, in the order that she pinned them.
pub fn Shortlist.pins_of(self, pair: Pair) -> List<Pin> {
  claim every pin: Pin { result.has(pin) == (@entries.has(pin) and pin.pair == pair) }
  claim result.all_distinct(pin => pin)
  claim every i in 1..result.size { @entries[result[i - 1]].turn <= @entries[result[i]].turn }

  @entries.keys().filter(pin => pin.pair == pair).sorted_by(pin => @entries[pin].turn)
}

// A pair's subjects, the way round that she had them for the first of its pins.
pub fn Shortlist.subjects_of(self, pair: Pair) -> (Text, Text) {
  claim result == (pair.one, pair.other) or result == (pair.other, pair.one)

  is_swapped = @pins_of(pair).first() is some(pin) and @entries[pin].lead == pair.other
  if is_swapped { (pair.other, pair.one) } else { (pair.one, pair.other) }
}

// This shortlist and `theirs` both began as `base`, and the result has the changes made to each.
pub fn Shortlist.merged(self, base: Shortlist, theirs: Shortlist) -> Shortlist {
  // A pin that either tab has made is kept, and one only goes if a tab has unpinned it.
  claim every pin: Pin {
    result.entries.has(pin)
      == (later(base.entries.get(pin), @entries.get(pin), theirs.entries.get(pin)) is not none)
  }

  // A pin that both have keeps what each has written on it.
  claim every pin: Pin, spot: Spot {
    if @entries.has(pin) and theirs.entries.has(pin) {
      result.words_on(pin).at(spot) == later(
        base.words_on(pin).at(spot),
        @words_on(pin).at(spot),
        theirs.words_on(pin).at(spot),
      )
    }
  }

  // One that's only in one tab keeps its place and its words.
  claim every pin, entry in result.entries {
    (theirs.entries.has(pin) or @entries.get(pin) == entry)
      and (@entries.has(pin) or theirs.entries.get(pin) == entry)
  }

  claim every pair: Pair {
    result.last_turn(pair) == max(@last_turn(pair), theirs.last_turn(pair))
  }

  Shortlist {
    entries: gathered(@entries.keys() + theirs.entries.keys(), pin => {
      merged_entry(base.entries.get(pin), @entries.get(pin), theirs.entries.get(pin))
    }),
    last_turns: gathered(@last_turns.keys() + theirs.last_turns.keys(), pair => {
      some(max(@last_turn(pair), theirs.last_turn(pair)))
    }),
  }
}

fn merged_entry(base: read Entry?, mine: read Entry?, theirs: read Entry?) -> Entry? {
  one = mine else return if theirs == base { none } else { theirs }
  other = theirs else return if base is none { one } else { none }
  placed = if base?.turn == other.turn { one } else { other }
  Entry { ..placed, words: one.words.merged(base?.words else Words {}, other.words) }
}

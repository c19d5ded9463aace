// Her pins, which are part of the notebook. Only the functions here can change them.
import json { Json }
import ./gathering { gathered }
import ./merging { is_entry_merged, merged_entries }
import ./pins { Pair, Pin }
import ./words { Spot, Words, is_blank }

// `turn` gives a pin its place among the others. It's the time of pinning in milliseconds, so that
// two tabs agree on the order, or later if the clock has been put back. `lead` is the subject that
// was in the first field.
pub data Entry { turn: Int, lead: Text, words: Words = Words {} }

pub type Entries = Map<Pin, Entry>

pub type Shortlist {
  pub readonly entries: Entries = Map(),
  // The turn on which she last pinned for each pair. It outlasts the pin, so unpinning moves no
  // pair.
  last_turns: Map<Pair, Int> = Map(),
}

pub Shortlist is Json

pub type PinChange =
  | pin(Pin, lead: Text, now: Int)
  | unpin(List<Pin>)
  | put_back(Entries)
  | write(Pin, Spot, Text)

pub fn Shortlist.new() -> Shortlist { Shortlist {} }

pub fn Shortlist.apply(edit self, change: PinChange) {
  // A pin only comes or goes when she asks for that.
  claim every pin: Pin {
    @entries.has(pin) == match change {
      :pin(named, _, _) => (old @entries).has(pin) or named == pin
      :unpin(named) => (old @entries).has(pin) and not named.has(pin)
      :put_back(named) => (old @entries).has(pin) or named.has(pin)
      :write(_, _, _) => (old @entries).has(pin)
    }
  }

  // While a pin stays, what she has written on it only changes where she writes over it, or where
  // an Undo fills in mere spaces.
  claim every pin: Pin, spot: Spot {
    if @entries.has(pin) and not (old self).words_on(pin).at(spot).is_empty() {
      @words_on(pin).at(spot) == (old self).words_on(pin).at(spot)
        or (change is :write(named, place, _) and named == pin and place == spot)
        or (change is :put_back(_) and is_blank((old self).words_on(pin).at(spot)))
    }
  }

  match change {
    :pin(pin, lead, now) => @pin(pin, lead, now)
    :unpin(pins) => @unpin(pins)
    :put_back(entries) => @put_back(entries)
    :write(pin, spot, text) => @write(pin, spot, text)
  }
}

pub fn Shortlist.is_well_formed(self) -> Bool {
  @entries.all((pin, entry) => pin.is_well_formed() and entry.is_well_formed())
    and @last_turns.all((_, turn) => is_time(turn))
}

fn Entry.is_well_formed(self) -> Bool { is_time(@turn) and @words.are_within_limits() }

// A turn that's far larger than any time could leave no later one for her next pin.
fn is_time(turn: Int) -> Bool { turn >= 0 and Moment.checked_from_ms(turn) is not none }

pub fn Shortlist.words_on(self, pin: Pin) -> Words { @entries.get(pin)?.words else Words {} }

// Another tab may have just unpinned it, and then there's nothing to write on.
fn Shortlist.write(edit self, pin: Pin, spot: Spot, text: Str) {
  claim if @entries.has(pin) and text.char_count() <= spot.limit() {
    @words_on(pin).at(spot) == text
  }

  claim every other: Spot {
    other == spot or @words_on(pin).at(other) == (old self).words_on(pin).at(other)
  }

  claim @entries.get(pin)?.turn == (old @entries).get(pin)?.turn
  claim every other: Pin {
    other == pin or @entries.get(other) == (old @entries).get(other)
  }

  claim identical(@last_turns, old @last_turns)

  if edit @entries.get(pin) is some(entry) { entry.words.write(spot, text) }
}

pub fn Shortlist.last_turn(self, pair: Pair) -> Int { @last_turns.get(pair) else 0 }

fn Shortlist.pin(edit self, pin: Pin, lead: Str, now: Int) {
  claim @entries.has(pin)
  claim every other: Pin {
    other == pin or @entries.get(other) == (old @entries).get(other)
  }

  claim if (old @entries).has(pin) { identical(self, old self) }

  // A new pin comes after all the others, and its pair before all the others, whatever the clock
  // says.
  claim if not (old @entries).has(pin) {
    (every _, entry in old @entries { entry.turn < @entries[pin].turn })
      and (every pair: Pair { pair == pin.pair or @last_turn(pair) < @last_turn(pin.pair) })
  }

  claim every pair: Pair {
    pair == pin.pair or @last_turn(pair) == (old self).last_turn(pair)
  }

  if @entries.has(pin) { return }
  turns = @entries.values().map(entry => entry.turn) + @last_turns.values()
  turn = max(now, max(0, turns.max() else 0) + 1)
  @entries[pin] = Entry { turn, lead }
  @last_turns[pin.pair] = turn
}

fn Shortlist.unpin(edit self, pins: [Pin]) {
  claim every pin: Pin {
    @entries.get(pin) == if pins.has(pin) { none } else { (old @entries).get(pin) }
  }

  claim identical(@last_turns, old @last_turns)

  @entries.retain((pin, _) => not pins.has(pin))
}

// What Undo has to put back if these are unpinned.
pub fn Shortlist.entries_of(self, pins: [Pin]) -> Entries {
  claim every pin: Pin {
    result.get(pin) == if pins.has(pin) { @entries.get(pin) } else { none }
  }

  @entries.filter((pin, _) => pins.has(pin))
}

// A pin that she has made again since goes back to its old place too, and gets its old words
// wherever she hasn't written new ones.
fn Shortlist.put_back(edit self, removed: Entries) {
  claim every pin: Pin {
    if removed.has(pin) {
      is_restored(@entries.get(pin), removed[pin], (old self).words_on(pin))
    } else {
      @entries.get(pin) == (old @entries).get(pin)
    }
  }

  claim identical(@last_turns, old @last_turns)

  for pin, entry in removed {
    invariant every other: Pin {
      if removed.has(other) and not _rest.has(other) {
        is_restored(@entries.get(other), removed[other], (old self).words_on(other))
      } else {
        @entries.get(other) == (old @entries).get(other)
      }
    }

    @entries[pin] = Entry { ..entry, words: @words_on(pin).filled_from(entry.words) }
  }
}

spec fn is_restored(now: Entry?, removed: Entry, newer: Words) -> Bool {
  now is some(entry)
    and entry.turn == removed.turn
    and entry.lead == removed.lead
    and (every spot: Spot {
      (hers, older) = (newer.at(spot), removed.words.at(spot))
      entry.words.at(spot) == if is_blank(hers) and not older.is_empty() { older } else { hers }
    })
}

// A file's pins go in as if she had unpinned them and pressed Undo.
pub fn Shortlist.load(edit self, file: Shortlist) {
  claim @is_loaded(old self, file)

  @put_back(file.entries)
  @last_turns = @later_turns(file)
}

pub spec fn Shortlist.is_loaded(self, before: Shortlist, file: Shortlist) -> Bool {
  (every pin: Pin {
    if file.entries.has(pin) {
      is_restored(@entries.get(pin), file.entries[pin], before.words_on(pin))
    } else {
      @entries.get(pin) == before.entries.get(pin)
    }
  })
    and (every pair: Pair {
      @last_turn(pair) == max(before.last_turn(pair), file.last_turn(pair))
    })
}

// The pairs that have pins. The one that she last pinned for is first. Here and below, a tie isn't
// left to the order of `entries`, which changes when a pin is put back.
pub fn Shortlist.pairs(self) -> List<Pair> {
  claim every pair: Pair {
    result.has(pair) == (any pin, _ in @entries { pin.pair == pair })
  }

  claim result.all_distinct(pair => pair)
  claim every i in 1..result.size { @last_turn(result[i - 1]) >= @last_turn(result[i]) }

  Set.of(@entries.keys().map(pin => pin.pair)).keys().sorted_by(pair => (-@last_turn(pair), pair))
}

// A pair's pins, in the order that she pinned them.
pub fn Shortlist.pins_of(self, pair: Pair) -> List<Pin> {
  claim every pin: Pin { result.has(pin) == (@entries.has(pin) and pin.pair == pair) }
  claim result.all_distinct(pin => pin)
  claim every i in 1..result.size { @entries[result[i - 1]].turn <= @entries[result[i]].turn }

  @entries.keys().filter(pin => pin.pair == pair).sorted_by(pin => (@entries[pin].turn, pin))
}

// A pair's subjects, the way round that she had them for the first of its pins.
pub fn Shortlist.subjects_of(self, pair: Pair) -> (Text, Text) {
  claim result == (pair.one, pair.other) or result == (pair.other, pair.one)

  is_swapped = @pins_of(pair).first() is some(pin) and @entries[pin].lead == pair.other
  if is_swapped { (pair.other, pair.one) } else { (pair.one, pair.other) }
}

// This shortlist and `theirs` both began as `base`, and the result has the changes made to each.
pub fn Shortlist.merged(self, base: Shortlist, theirs: Shortlist) -> Shortlist {
  claim every pin: Pin {
    is_entry_merged(base.entries, @entries, theirs.entries, result.entries, pin)
  }

  // So no pin is lost unless one of the tabs has unpinned it.
  claim every pin: Pin {
    is_unpinned = base.entries.has(pin) and not (@entries.has(pin) and theirs.entries.has(pin))
    is_unpinned or result.entries.has(pin) == (@entries.has(pin) or theirs.entries.has(pin))
  }

  claim every pair: Pair {
    result.last_turn(pair) == max(@last_turn(pair), theirs.last_turn(pair))
  }

  Shortlist {
    entries: merged_entries(base.entries, @entries, theirs.entries),
    last_turns: @later_turns(theirs),
  }
}

fn Shortlist.later_turns(self, other: Shortlist) -> Map<Pair, Int> {
  pairs = @last_turns.keys() + other.last_turns.keys()
  gathered(pairs.map(pair => (pair, some(max(@last_turn(pair), other.last_turn(pair))))))
}

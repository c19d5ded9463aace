// Her pins, which are part of the notebook. Only the functions here can change them.
import json { Json }
import ./pins { Pair, Pin }

// `turn` gives a pin its place among the others. It's the time of pinning in milliseconds, so that
// two tabs agree on the order, or later if the clock has been put back. `lead` is the subject that
// was in the first field.
pub data Entry { turn: Int, lead: Text }

pub type Entries = Map<Pin, Entry>

pub type Shortlist {
  pub readonly entries: Entries = Map(),
  // The turn on which she last pinned for each pair. It outlasts the pin, so unpinning moves no
  // pair.
  last_turns: Map<Pair, Int> = Map(),
}

pub Shortlist is Json

pub type PinChange = pin(Pin, lead: Text, now: Int) | unpin(List<Pin>) | put_back(Entries)

pub fn Shortlist.new() -> Shortlist { Shortlist {} }

pub fn Shortlist.apply(edit self, change: PinChange) {
  // A pin only comes or goes when she asks for that.
  claim every pin: Pin {
    @entries.has(pin) == match change {
      :pin(named, _, _) => (old @entries).has(pin) or named == pin
      :unpin(named) => (old @entries).has(pin) and not named.has(pin)
      :put_back(named) => (old @entries).has(pin) or named.has(pin)
    }
  }

  match change {
    :pin(pin, lead, now) => @pin(pin, lead, now)
    :unpin(pins) => @unpin(pins)
    :put_back(entries) => @put_back(entries)
  }
}

fn Shortlist.last_turn(self, pair: Pair) -> Int { @last_turns.get(pair) else 0 }

fn Shortlist.pin(edit self, pin: Pin, lead: Str, now: Int) {
  claim @entries.has(pin)
  claim every other: Pin {
    other == pin or @entries.get(other) == (old @entries).get(other)
  }

  claim if (old @entries).has(pin) { identical(self, old self) }

  // A new pin comes after all the others, and its pair before all the others, whatever the clock
  // says.
  claim if not (old @entries).has(pin) {
    (every _, entry in old @entries { entry.turn < @entries[pin].turn })
      and (every pair: Pair { pair == pin.pair or @last_turn(pair) < @last_turn(pin.pair) })
  }

  claim every pair: Pair {
    pair == pin.pair or @last_turn(pair) == (old self).last_turn(pair)
  }

  if @entries.has(pin) { return }
  var turn = max(1, now)
  for _, entry in @entries { turn = max(turn, entry.turn + 1) }
  for _, last in @last_turns { turn = max(turn, last + 1) }
  @entries[pin] = Entry { turn, lead }
  @last_turns[pin.pair] = turn
}

fn Shortlist.unpin(edit self, pins: [Pin]) {
  claim every pin: Pin {
    @entries.get(pin) == if pins.has(pin) { none } else { (old @entries).get(pin) }
  }

  claim identical(@last_turns, old @last_turns)

  @entries.retain((pin, _) => not pins.has(pin))
}

// What Undo has to put back if these are unpinned.
pub fn Shortlist.entries_of(self, pins: [Pin]) -> Entries {
  claim every pin: Pin {
    result.get(pin) == if pins.has(pin) { @entries.get(pin) } else { none }
  }

  @entries.filter((pin, _) => pins.has(pin))
}

// A pin that she has made again since goes back to its old place too.
fn Shortlist.put_back(edit self, removed: Entries) {
  claim every pin: Pin {
    @entries.get(pin) == if removed.has(pin) { removed.get(pin) } else { (old @entries).get(pin) }
  }

  claim identical(@last_turns, old @last_turns)

  for pin, entry in removed { @entries[pin] = entry }
}

// The pairs that have pins. The one that she last pinned for is first.
pub fn Shortlist.pairs(self) -> List<Pair> {
  claim every pair: Pair {
    result.has(pair) == (any pin, _ in @entries { pin.pair == pair })
  }

  claim result.all_distinct(pair => pair)
  claim every i in 1..result.size { @last_turn(result[i - 1]) >= @last_turn(result[i]) }

  Set.of(@entries.keys().map(pin => pin.pair)).keys().sorted_by(pair => -@last_turn(pair))
}

// A pair's pins, in the order that she pinned them.
pub fn Shortlist.pins_of(self, pair: Pair) -> List<Pin> {
  claim every pin: Pin { result.has(pin) == (@entries.has(pin) and pin.pair == pair) }
  claim result.all_distinct(pin => pin)
  claim every i in 1..result.size { @entries[result[i - 1]].turn <= @entries[result[i]].turn }

  @entries.keys().filter(pin => pin.pair == pair).sorted_by(pin => @entries[pin].turn)
}

// A pair's subjects, the way round that she had them for the first of its pins.
pub fn Shortlist.subjects_of(self, pair: Pair) -> (Text, Text) {
  claim result == (pair.one, pair.other) or result == (pair.other, pair.one)

  is_swapped = @pins_of(pair).first() is some(pin) and @entries[pin].lead == pair.other
  if is_swapped { (pair.other, pair.one) } else { (pair.one, pair.other) }
}

// This shortlist and `theirs` both began as `base`, and the result has the changes made to each.
pub fn Shortlist.merged(self, base: Shortlist, theirs: Shortlist) -> Shortlist {
  claim every pin: Pin {
    result.entries.get(pin)
      == later(base.entries.get(pin), @entries.get(pin), theirs.entries.get(pin))
  }

  claim every pair: Pair {
    result.last_turn(pair) == max(@last_turn(pair), theirs.last_turn(pair))
  }

  Shortlist {
    entries: gathered(@entries.keys() + theirs.entries.keys(), pin => {
      later(base.entries.get(pin), @entries.get(pin), theirs.entries.get(pin))
    }),
    last_turns: gathered(@last_turns.keys() + theirs.last_turns.keys(), pair => {
      some(max(@last_turn(pair), theirs.last_turn(pair)))
    }),
  }
}

// A tab catches up before each change that it makes. So if both have changed something, the other
// tab's change is the later one.
fn later<T: Equal + Copy>(base: T, mine: T, theirs: T) -> T {
  if theirs == base { mine } else { theirs }
}

fn gathered<K: Key + Copy, V: Equal + Copy>(keys: [K], value_of: pure fn(K) -> V?) -> Map<K, V> {
  claim every key: K {
    result.get(key) == if keys.has(key) { value_of(key) } else { none }
  }

  var all = Map<K, V>()
  for at, key in keys {
    invariant every other: K {
      all.get(other) == if keys[..at].has(other) { value_of(other) } else { none }
    }

    if value_of(key) is some(value) { all[key] = value }
  }

  all
}

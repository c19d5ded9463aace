// What a pin is: a scene, two subjects and the part that each has.
import json { Json }

// Two subjects. They're kept in alphabetical order, so that it doesn't matter which field each is
// in.
pub type Pair { pub readonly one: Text, pub readonly other: Text }
pub Pair is Json
pub Pair is Ordered

pub fn Pair.new(first: Str, second: Str) -> Pair {
  if first <= second {
    Pair { one: first, other: second }
  } else {
    Pair { one: second, other: first }
  }
}

// A subject, and the name of the part that it has.
pub data Seat { subject: Text, part: Text }

pub type Pin { pub readonly scene: Text, pub readonly pair: Pair, one_part: Text, other_part: Text }
pub Pin is Json
pub Pin is Ordered

pub fn Pin.new(scene: Str, first: Seat, second: Seat) -> Pin {
  claim result.scene == scene and result.pair == Pair(first.subject, second.subject)
  claim if first.subject != second.subject {
    result.seat(first.subject) == first and result.seat(second.subject) == second
  }

  pair = Pair(first.subject, second.subject)
  (one, other) = if pair.one == first.subject { (first, second) } else { (second, first) }
  Pin { scene, pair, one_part: one.part, other_part: other.part }
}

// It gives two different subjects two different parts.
pub fn Pin.is_well_formed(self) -> Bool { @pair.one < @pair.other and @one_part != @other_part }

// `subject` is one of the pin's two.
pub fn Pin.seat(self, subject: Str) -> Seat {
  Seat { subject, part: if subject == @pair.one { @one_part } else { @other_part } }
}

// Two pins are the same just when their scenes and seats are, whichever way round those are given.
pub proof fn pins_are_castings(scene: Text, a: Seat, b: Seat, rival: Text, c: Seat, d: Seat) {
  require a.subject != b.subject and c.subject != d.subject
  claim (Pin(scene, a, b) == Pin(rival, c, d))
    == (scene == rival and ((a == c and b == d) or (a == d and b == c)))
}

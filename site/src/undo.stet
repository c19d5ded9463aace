// What a notice can undo, and what undoing it does to her notebook.
import ./notebook { Change, Rest }
import ./pins { Pin }
import ./removal { Removal }
import ./shortlist { Entries, Entry, PinChange }
import ./web { Link }

// Each case is something that she has just done, and holds what's needed to take that back.
pub type Undo =
  | strike(Link)
  | setting_aside(scene: Text, earlier: Rest?)
  | removal(Removal)
  | unpinning(Entries)

// No Change can lift a strike, so a strike has none here, and the notice restores its link instead.
pub fn Undo.changes(self) -> List<Change> {
  match self {
    :strike(_) => []
    :setting_aside(scene, none) => [:bring_back(scene)]
    :setting_aside(scene, some(rest)) => [
      :bring_back(scene),
      :set_aside(scene, rest.reason, rest.since),
    ]
    :removal(removal) => [:associate(removal.subject, removal.words)]
    :unpinning(entries) => [:shortlist(:put_back(entries))]
  }
}

// What pressing Pin does while this Undo is on offer. A pin that the Undo would put back is put
// back now, and the Undo is left with the others. If there are none, nothing is on offer any more.
pub fn pinning(pin: Pin, lead: Str, now: Int, edit offered: Undo?) -> PinChange {
  claim if unpinned(old offered, pin) is none {
    result == :pin(pin, lead, now) and identical(offered, old offered)
  } else {
    offered is none or (offered is some(:unpinning(others)) and not others.is_empty())
  }

  claim every other: Pin {
    unpinned(offered, other) == if other == pin { none } else { unpinned(old offered, other) }
  }

  if edit offered is some(:unpinning(entries)) and entries.has(pin) {
    var again = Entries()
    again[pin] = entries.swap_remove(pin) else panic("the pin is among them")
    if entries.is_empty() { offered = none }
    return :put_back(again)
  }

  :pin(pin, lead, now)
}

// The place and the words that this Undo would give back to a pin.
spec fn unpinned(offered: Undo?, pin: Pin) -> Entry? {
  if offered is some(:unpinning(entries)) { entries.get(pin) } else { none }
}

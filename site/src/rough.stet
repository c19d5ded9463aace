// A pin as it's shown today.
import ./catalog { catalog }
import ./following { Standing }
import ./pins { Pin, Seat }
import ./scenes { Scene }

pub data Rough { key pin: Pin, first: Seat, second: Seat, standing: Standing }

// This is none if the scene has left the catalog since she pinned it.
pub fn Rough.scene(self) -> read Scene? { catalog.scenes.first_where(it => it.id == @pin.scene) }

// `standings` has one for each pin.
pub fn roughs_of(first: Str, second: Str, pins: [Pin], standings: [Standing]) -> List<Rough> {
  List.filled_by(pins.size, at => {
    pin = pins[at]
    Rough { pin, first: pin.seat(first), second: pin.seat(second), standing: standings[at] }
  })
}

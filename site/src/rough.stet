// A pin as it's shown today.
import unicode
import ./casting { Casting }
import ./catalog { catalog }
import ./following { Standing }
import ./pins { Pin, Seat }
import ./scenes { Scene }
import ./shortlist { Shortlist }
import ./words { Spot, Words, is_blank }

pub data Rough { key pin: Pin, first: Seat, second: Seat, words: Words, standing: Standing }

// `standings` has one for each pin.
pub fn roughs_of(
  shortlist: Shortlist,
  subjects: (Text, Text),
  pins: [Pin],
  standings: [Standing],
) -> List<Rough> {
  List.filled_by(pins.size, at => {
    pin = pins[at]
    (first, second) = (pin.seat(subjects.0), pin.seat(subjects.1))
    Rough { pin, first, second, words: shortlist.words_on(pin), standing: standings[at] }
  })
}

// This is none if the scene has left the catalog since she pinned it.
pub fn Rough.scene(self) -> read Scene? { catalog.scenes.first_where(it => it.id == @pin.scene) }

// The names of the parts that neither subject has.
pub fn Rough.other_parts(self) -> List<Text> {
  scene = @scene() else return []
  scene.parts.map(it => it.name).filter(name => name != @first.part and name != @second.part)
}

pub data PartLabel { key part: Text, text: Text }

// The two subjects' labels, and then any others that she has written.
pub fn Rough.labels(self) -> List<PartLabel> {
  subjects = [@first, @second].map(seat => {
    PartLabel { part: seat.part, text: @written(:label(seat.part)) else seat.subject }
  })

  subjects + @other_parts().filter_map(part => PartLabel { part, text: try @written(:label(part)) })
}

pub fn Rough.caption(self) -> Text? { @written(:caption) }

fn Rough.written(self, spot: Spot) -> Text? {
  text = @words.at(spot)
  if is_blank(text) { none } else { Text(unicode.trim(text)) }
}

// A rough on the pitch sheet.
pub data Pitched { key number: Int, rough: Rough, casting: Casting }

pub fn pitched(roughs: [Rough]) -> List<Pitched> {
  // The sheet has just the pins that aren't on hold, in order, numbered from 1 and with their
  // chains.
  claim result.map(it => it.rough) == roughs.filter(it => it.standing is :ready(_))
  claim every at, it in result {
    it.number == at + 1 and it.rough.standing == :ready(it.casting)
  }

  var sheet = List<Pitched>()
  for rough in roughs {
    if rough.standing is :ready(casting) {
      sheet.push(Pitched { number: sheet.size + 1, rough, casting })
    }
  }

  sheet
}

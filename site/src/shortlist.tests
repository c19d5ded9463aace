import ./pins { Seat }

fn pin_for(scene: Str, first: Str = "budget", second: Str = "flood") -> Pin {
  Pin(scene, Seat { subject: first, part: "left" }, Seat { subject: second, part: "right" })
}

const ark = pin_for("ark")
const boat = pin_for("boat")
const dike = pin_for("dike")
const eggs = pin_for("eggs", first: "election", second: "drought")

fn with_pins(take start: Shortlist, pins: [Pin], now: Int = 1000) -> Shortlist {
  var shortlist = start
  for pin in pins { shortlist.apply(:pin(pin, pin.pair.one, now)) }
  shortlist
}

fn listed(shortlist: Shortlist) -> List<Pin> {
  shortlist.pairs().flat_map(pair => shortlist.pins_of(pair))
}

test "the pair that she last pinned for is first, even if the clock has been put back" {
  shortlist = with_pins(Shortlist(), [dike, eggs, dike])
  expect listed(shortlist) == [eggs, dike]
  expect listed(with_pins(shortlist, [boat], now: 5)) == [dike, boat, eggs]
}

test "unpinning a pair's latest pin leaves the pair where it is" {
  var shortlist = with_pins(Shortlist(), [dike, eggs, boat])
  shortlist.apply(:unpin([boat]))
  expect listed(shortlist) == [dike, eggs]
}

test "Undo puts pins back in their places, whatever has been pinned since" {
  var shortlist = with_pins(Shortlist(), [dike, boat])
  removed = shortlist.entries_of([dike, boat])
  shortlist.apply(:unpin([dike, boat]))
  shortlist = with_pins(shortlist, [ark, dike])
  shortlist.apply(:put_back(removed))
  expect listed(shortlist) == [dike, boat, ark]
}

// Two browsers can give out the same turn, and a load then brings both together.
test "pins and pairs with the same turn keep their order when one is unpinned and put back" {
  var shortlist = Shortlist()
  for pin in [dike, eggs, boat] { shortlist.load(with_pins(Shortlist(), [pin])) }
  (before, pins) = (listed(shortlist), [each(dike, eggs, boat)])
  removed = shortlist.entries_of(pins)
  shortlist.apply(:unpin(pins))
  shortlist.apply(:put_back(removed))
  expect listed(shortlist) == before
}

test "merging keeps what each tab has pinned and unpinned, in the order that she did it" {
  base = with_pins(Shortlist(), [dike])
  var mine = with_pins(base, [eggs, boat], now: 2000)
  mine.apply(:unpin([dike]))
  theirs = with_pins(base, [ark], now: 3000)
  expect listed(mine.merged(base, theirs)) == [boat, ark, eggs]
  expect listed(theirs.merged(base, mine)) == [boat, ark, eggs]
}

fn written(take start: Shortlist, texts: [(Spot, Str)]) -> Shortlist {
  var shortlist = start
  for (spot, text) in texts { shortlist.apply(:write(boat, spot, text)) }
  shortlist
}

const spots: List<Spot> = [:label("left"), :label("right"), :caption]

fn on_boat(shortlist: Shortlist) -> List<Text> {
  spots.map(spot => shortlist.words_on(boat).at(spot))
}

test "her words are kept as typed, on that pin alone, and pinning it again leaves them" {
  shortlist = written(with_pins(Shortlist(), [boat, dike]), [(spots[0], " The  MAYOR ")])
  expect on_boat(with_pins(shortlist, [boat])) == [" The  MAYOR ", "", ""]
  expect shortlist.words_on(dike) == Words {}
  expect written(Shortlist(), [(spots[0], "Unpinned")]) == Shortlist()
}

test "if she has pinned it again, Undo brings back the words that she hasn't written over" {
  var shortlist = written(with_pins(Shortlist(), [boat]), [(spots[0], "Old"), (spots[2], "Old")])
  removed = shortlist.entries_of([boat])
  shortlist.apply(:unpin([boat]))
  shortlist = written(with_pins(shortlist, [boat]), [(spots[0], "New")])
  shortlist.apply(:put_back(removed))
  expect on_boat(shortlist) == ["New", "", "Old"]
}

test "merging keeps what each tab has written or cleared on one pin, and the later of two" {
  base = written(with_pins(Shortlist(), [boat]), [(spots[0], "Base"), (spots[1], "Base")])
  mine = written(base, [(spots[0], ""), (spots[2], "Mine")])
  theirs = written(base, [(spots[1], "Theirs")])
  expect on_boat(mine.merged(base, theirs)) == ["", "Theirs", "Mine"]
  expect on_boat(mine.merged(base, written(base, [(spots[2], "Later")]))) == ["", "Base", "Later"]
}

test "if both tabs have made the same pin, it's there once, with her words" {
  mine = written(with_pins(Shortlist(), [boat]), [(spots[2], "Mine")])
  both = mine.merged(Shortlist(), with_pins(Shortlist(), [boat], now: 2000))
  expect listed(both) == [boat] and on_boat(both) == ["", "", "Mine"]
}

test "if one tab unpins what the other has reworded, the later change stands" {
  base = with_pins(Shortlist(), [boat])
  reworded = written(base, [(spots[2], "Caption")])
  var unpinned = copy base
  unpinned.apply(:unpin([boat]))
  expect listed(reworded.merged(base, unpinned)).is_empty()
  expect on_boat(unpinned.merged(base, reworded)) == ["", "", "Caption"]
}

test "a load keeps the order of the pairs, though the pin that put one first has gone" {
  var file = with_pins(Shortlist(), [dike, eggs, boat]), shortlist = Shortlist()
  file.apply(:unpin([boat]))
  shortlist.load(file)
  expect shortlist == file and listed(shortlist) == [dike, eggs]
  expect listed(with_pins(shortlist, [ark], now: 5)) == [dike, ark, eggs]
}

test "a load keeps her pins and words, and a pin that's in both takes its place from the file" {
  file = written(with_pins(Shortlist(), [boat, dike]), [(spots[0], "Filed"), (spots[2], "Filed")])
  var shortlist = with_pins(Shortlist(), [eggs, ark, boat], now: 2000)
  shortlist = written(shortlist, [(spots[0], "Hers"), (spots[1], "Hers")])
  shortlist.load(file)
  expect listed(shortlist) == [boat, dike, ark, eggs]
  expect on_boat(shortlist) == ["Hers", "Hers", "Filed"]
}

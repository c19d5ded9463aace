import ./pins { Seat }

fn pin_for(scene: Str, first: Str = "budget", second: Str = "flood") -> Pin {
  Pin(scene, Seat { subject: first, part: "left" }, Seat { subject: second, part: "right" })
}

const ark = pin_for("ark")
const boat = pin_for("boat")
const dike = pin_for("dike")
const eggs = pin_for("eggs", first: "election", second: "drought")

fn with_pins(take start: Shortlist, pins: [Pin], now: Int = 1000) -> Shortlist {
  var shortlist = start
  for pin in pins { shortlist.apply(:pin(pin, pin.pair.one, now)) }
  shortlist
}

fn listed(shortlist: Shortlist) -> List<Pin> {
  shortlist.pairs().flat_map(pair => shortlist.pins_of(pair))
}

test "the pair that she last pinned for is first, even if the clock has been put back" {
  shortlist = with_pins(Shortlist(), [dike, eggs, dike])
  expect listed(shortlist) == [eggs, dike]
  expect listed(with_pins(shortlist, [boat], now: 5)) == [dike, boat, eggs]
}

test "unpinning a pair's latest pin leaves the pair where it is" {
  var shortlist = with_pins(Shortlist(), [dike, eggs, boat])
  shortlist.apply(:unpin([boat]))
  expect listed(shortlist) == [dike, eggs]
}

test "Undo puts pins back in their places, whatever has been pinned since" {
  var shortlist = with_pins(Shortlist(), [dike, boat])
  removed = shortlist.entries_of([dike, boat])
  shortlist.apply(:unpin([dike, boat]))
  shortlist = with_pins(shortlist, [ark, dike])
  shortlist.apply(:put_back(removed))
  expect listed(shortlist) == [dike, boat, ark]
}

test "merging keeps what each tab has pinned and unpinned, in the order that she did it" {
  base = with_pins(Shortlist(), [dike])
  var mine = with_pins(base, [eggs, boat], now: 2000)
  mine.apply(:unpin([dike]))
  theirs = with_pins(base, [ark], now: 3000)
  expect listed(mine.merged(base, theirs)) == [boat, ark, eggs]
  expect listed(theirs.merged(base, mine)) == [boat, ark, eggs]
}

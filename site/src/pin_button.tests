import random
import test_tabs { BrowserTab, css, open_tab, wait }
import ./page_helpers {
  boat, dike, eggs, load_from_file, notice, notice_of, pin_cards, pin_field, pin_on_board,
  pinned_cards, press_on_pin, save_to_file, show_shortlist, tightrope, titles,
}

with test_tabs

test "a result shows whether its own casting is pinned, on its card, the board and the map" {
  set_time_limit(120s)
  tab = open_tab("/")
  tab.click("Pin: {dike}")
  tab.click("Open: {boat}")
  tab.click("budget as the boat, and flood as the sea")
  tab.click(pin_on_board)
  expect tab.texts(pin_on_board) == ["Pinned"]
  expect tab.texts(css(".board label:has(.pin-mark) .parts")) == ["boat and sea"]
  tab.click("budget as the sea, and flood as the boat")
  expect tab.texts(pin_on_board) == ["Pin"]
  tab.press("escape")
  expect pinned_cards(tab) == [dike]
  tab.visit("/?tab=map&first=flood&second=budget")
  expect tab.texts(css(".scenes li:has(.pin-mark)")) == [dike]
}

test "pressing Pinned unpins the result, and Undo pins it again" {
  tab = open_tab("/")
  before = titles(tab)
  tab.click("Pin: {dike}")
  tab.reload()
  expect pinned_cards(tab) == [dike] and titles(tab) == before
  tab.click("Pin: {dike}")
  expect pinned_cards(tab).is_empty() and tab.is_visible("Unpinned “{dike}”.")
  tab.click("Undo")
  expect pinned_cards(tab) == [dike]
}

test "a pin that couldn't be saved gets a notice, since the board covers the page's warning" {
  set_time_limit(120s)
  tab = open_tab("/")
  tab.click("Open: {boat}")
  tab.set_storage_full(true)
  tab.click(pin_on_board)
  expect tab.has_text(notice_of("warning"), "Pinned “{boat}”. This couldn't be saved")
}

fn captions(tab: BrowserTab) -> List<Text> { tab.texts(css("figcaption")) }

fn open_with_two_pairs() -> BrowserTab {
  tab = open_tab("/")
  pin_cards(tab, [boat, dike, tightrope])
  tab.type(pin_field(1, "Label for the leak"), "Pensions")
  tab.type(pin_field(1, "Caption"), "First draft")
  tab.visit("/?first=election&second=drought")
  pin_cards(tab, [eggs])
  tab.visit("/")
  tab
}

test "a double click on Pinned leaves her pin, its words and the pairs as they were" {
  set_time_limit(120s)
  tab = open_with_two_pairs()
  tab.double_click("Pin: {boat}")
  expect pinned_cards(tab) == [boat, dike, tightrope] and tab.count(notice) == 0
  show_shortlist(tab)
  for _ in 0..2 {
    expect tab.texts(css(".pair h2")) == ["election and drought", "budget and flood"]
    expect titles(tab) == [eggs, boat, dike, tightrope] and captions(tab) == ["First draft"]
    expect tab.texts(css(".pair:last-child .pin:first-child .label.first text")) == ["Pensions"]
    tab.reload()
  }
}

test "once an unpinning's notice has gone or been replaced, Pin makes a new pin" {
  set_time_limit(120s)
  tab = open_with_two_pairs()
  tab.click("Pin: {boat}")
  expect tab.count(notice) == 1
  match each("waits", "dismisses", "strikes", "reloads") {
    "waits" => wait(11s)
    "dismisses" => tab.click("Dismiss")
    "reloads" => tab.reload()
    else => tab.click("Strike out flood – rain")
  }

  pin_cards(tab, [boat])
  expect tab.texts(css(".pair h2")) == ["budget and flood", "election and drought"]
  expect titles(tab) == [dike, tightrope, boat, eggs] and captions(tab).is_empty()
  expect tab.value(pin_field(3, "Label for the leak")) == ""
}

test "after Unpin all, Pin brings back one with its words, and Undo the others" {
  set_time_limit(120s)
  tab = open_tab("/")
  pin_cards(tab, [boat, dike, tightrope])
  for at, text in ["One", "Two", "Three"] { tab.type(pin_field(at + 1, "Caption"), text) }
  tab.click("Unpin all for budget and flood")
  pin_cards(tab, [dike])
  expect titles(tab) == [dike] and captions(tab) == ["Two"]
  tab.click("Undo")
  expect titles(tab) == [boat, dike, tightrope] and captions(tab) == ["One", "Two", "Three"]
}

test "Undo leaves alone a pin that she has already brought back and reworded" {
  set_time_limit(120s)
  tab = open_tab("/")
  pin_cards(tab, [boat, dike])
  for at, text in ["One", "Two"] { tab.type(pin_field(at + 1, "Caption"), text) }
  tab.click("Unpin all for budget and flood")
  pin_cards(tab, [dike])
  tab.type(pin_field(1, "Caption"), "")
  tab.click("Undo")
  expect titles(tab) == [boat, dike] and captions(tab) == ["One"]
}

// A pin for budget and flood. `turn` is the step that made it.
data Pinned { title: Text, turn: Int, caption: Text = "" }

// `unpinned` has what the notice could put back, and `others` the other pair's pins.
data Model {
  pins: List<Pinned> = [],
  unpinned: List<Pinned> = [],
  others: List<Text> = [],
  is_first: Bool = false,
}

fn Model.press(edit self, title: Text, turn: Int) {
  if @pins.find_where(it => it.title == title) is some(at) {
    @unpinned = [@pins.remove(at)]
  } else if @unpinned.find_where(it => it.title == title) is some(at) {
    @pins.push(@unpinned.remove(at))
  } else {
    @pins.push(Pinned { title, turn })
    @is_first = true
  }
}

test "however she pins and unpins, a pin keeps its place and words for as long as its notice shows" {
  set_time_limit(120s)
  var rng = random.new(each(0..6)), model = Model {}
  (tab, other) = (open_tab("/?reach=close"), open_tab("/?first=election&second=drought"))
  other_cards = titles(other)
  cards = titles(tab).first_items(3).list()
  for turn in 0..24 {
    roll = rng.below(12)
    if roll < 6 {
      title = cards[rng.below(cards.size)]
      tab.click("Sketches")
      tab.click("Pin: {title}")
      model.press(title, turn)
    } else if roll < 8 and not model.pins.is_empty() {
      at = rng.below(model.pins.size)
      model.pins[at].caption = "{turn}"
      tab.type(
        css("[aria-label='budget and flood'] .pin:nth-child({at + 1}) [aria-label=Caption]"),
        "{turn}",
      )
    } else if roll == 8 and not model.pins.is_empty() {
      tab.click("Unpin all for budget and flood")
      model.unpinned = replace(edit model.pins, [])
    } else if roll == 9 and not model.unpinned.is_empty() {
      tab.click("Undo")
      model.pins += replace(edit model.unpinned, [])
    } else if roll == 10 {
      wait(11s)
      model.unpinned = []
    } else if roll == 11 {
      title = other_cards[model.others.size]
      other.click("Pin: {title}")
      model.others.push(title)
      model.is_first = false
    }

    // A session is too short for a notice to go, unless she waits for that.
    wait(300ms)
    show_shortlist(tab)
    model.pins.sort_by(it => it.turn)
    own = model.pins.map(it => it.title)
    expect titles(tab) == if model.is_first { own + model.others } else { model.others + own }
    expect captions(tab) == model.pins.map(it => it.caption).filter(it => not it.is_empty())
    expect tab.count(notice) == min(1, model.unpinned.size)
  }
}

// Pins the boat and the dike, gives them these captions, and unpins the boat.
fn open_with_boat_unpinned(texts: [Str]) -> BrowserTab {
  tab = open_tab("/")
  pin_cards(tab, [boat, dike])
  for at, text in texts { tab.type(pin_field(at + 1, "Caption"), text) }
  press_on_pin(tab, 1, "Unpin")
  tab
}

test "a second unpinning takes the place of the first, for Undo and for Pin" {
  tab = open_with_boat_unpinned(["One", "Two"])
  press_on_pin(tab, 1, "Unpin")
  expect tab.count(notice) == 1 and tab.is_visible("Unpinned “{dike}”.")
  tab.click("Undo")
  expect titles(tab) == [dike] and captions(tab) == ["Two"]
  pin_cards(tab, [boat])
  expect titles(tab) == [dike, boat] and captions(tab) == ["Two"]
}

test "pinning another card leaves an unpinning's notice, and its Undo" {
  tab = open_with_boat_unpinned(["One"])
  pin_cards(tab, [tightrope])
  expect tab.count(notice) == 1 and tab.is_visible("Unpinned “{boat}”.")
  tab.click("Undo")
  expect titles(tab) == [boat, dike, tightrope] and tab.value(pin_field(1, "Caption")) == "One"
}

test "a load ends an unpinning's notice, even if the file is blank, so Pin makes a new pin" {
  file = save_to_file(open_tab("/", browser: "blank"))
  tab = open_with_boat_unpinned(["One"])
  load_from_file(tab, file)
  expect tab.count(notice) == 1 and tab.is_visible("Loaded the file, but there's nothing in it.")
  pin_cards(tab, [boat])
  expect titles(tab) == [dike, boat] and captions(tab).is_empty()
}

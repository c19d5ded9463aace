import json
import test_tabs { BrowserTab, css, open_tab }
import ./notebook { Notebook }
import ./pins { Pin, Seat }
import ./shortlist_view { open_with_three_pins, pin_cards, press_on_pin }
import ./word_fields { field, open_with_her_words }

with test_tabs

const boat = "Bailing out a leaking boat"
const dike = "The boy with his finger in the dike"

// The titles on each sheet of the pitch sheet that's open.
fn sheets(tab: BrowserTab) -> List<List<Text>> {
  List.filled_by(tab.count(css(".paper")), at => tab.texts(css(".paper:nth-of-type({at + 1}) h3")))
}

fn open_pitch(tab: BrowserTab, pair: Str = "budget and flood") {
  tab.click("Pitch sheet for {pair}")
}

test "five roughs take two sheets, and each pair has a pitch sheet of its own" {
  tab = open_with_three_pins()
  tab.visit("/?first=flood&second=budget")
  pin_cards(tab, ["Walking a tightrope", "A house of cards"])
  open_pitch(tab)
  expect sheets(tab)
    == [["1. {boat}", "2. {dike}", "3. {boat}", "4. Walking a tightrope"], ["5. A house of cards"]]
  tab.visit("/?first=election&second=drought")
  pin_cards(tab, ["All the eggs in one basket"])
  open_pitch(tab, pair: "election and drought")
  expect sheets(tab) == [["1. All the eggs in one basket"]]
}

test "the pitch sheet and its text have her labels, her caption and both chains" {
  tab = open_with_her_words()
  tab.reload()
  open_pitch(tab)
  expect tab.texts(css(".rough:first-of-type :is(.label text, figcaption, .trail)")) == [
    "City budget", "flood", "The Mayor", "We're making real progress.",
    "budget → afloat → the boat", "flood → the sea",
  ]
  tab.click("Copy as text")
  expect tab.copied() == """
    Roughs for budget and flood

    1. Bailing out a leaking boat
    Sketch with the boat labeled “City budget”, the sea labeled “flood”, the bailer labeled “The Mayor”.
    Caption: We're making real progress.
    budget → afloat → the boat
    flood → the sea

    2. The boy with his finger in the dike
    Sketch with the dike labeled “budget”, the sea labeled “flood”.
    budget → ceiling → the dike
    flood → rising water → the sea

    3. Bailing out a leaking boat
    Sketch with the leak labeled “budget”, the sea labeled “flood”.
    budget → deficit → the leak
    flood → the sea
    """
}

test "the text gives the subjects' labels first, and then the others in the scene's order" {
  tab = open_tab("/")
  pin_cards(tab, [boat])
  for (part, text) in [("boat", "City Hall"), ("bailer", "The Mayor"), ("leak", "Pensions")] {
    tab.type(field(1, "Label for the {part}"), text)
  }

  open_pitch(tab)
  tab.click("Copy as text")
  expect tab.is_visible("The pitch sheet is copied.")
  expect tab.copied() == """
    Roughs for budget and flood

    1. Bailing out a leaking boat
    Sketch with the leak labeled “Pensions”, the sea labeled “flood”, the bailer labeled “The Mayor”, the boat labeled “City Hall”.
    budget → deficit → the leak
    flood → the sea
    """
}

test "a pin that's on hold is left out, and the others are numbered from 1" {
  tab = open_with_three_pins()
  press_on_pin(tab, 2, "Strike out ceiling – the dike")
  press_on_pin(tab, 2, "Strike out system – the dike")
  open_pitch(tab)
  expect sheets(tab) == [["1. {boat}", "2. {boat}"]]
  tab.click("Undo")
  expect sheets(tab) == [["1. {boat}", "2. {dike}", "3. {boat}"]]
  expect tab.texts(css(".trail.first"))[1] == "budget → funding → school → system → the dike"
}

test "an open pitch sheet follows another tab, until there's nothing to print or copy" {
  nothing = "All of these pins are on hold, so there's nothing to print or copy."
  tab = open_with_her_words()
  press_on_pin(tab, 1, "Drawn lately")
  open_pitch(tab)
  expect sheets(tab) == [["1. {dike}"]]
  other = open_tab("/?tab=shortlist")
  press_on_pin(other, 2, "Strike out flood – rising water")
  tab.click("Copy as text")
  expect tab.copied() is some(text) and text.contains("1. {dike}") and not text.contains("rising")
  expect not tab.has_text(css(".pitch"), "rising") and not other.is_visible(nothing)
  press_on_pin(other, 2, "Drawn lately")
  expect tab.has_text(css(".pitch"), nothing) and sheets(tab).is_empty()
  expect not tab.is_visible("Print") and not tab.is_visible("Copy as text")
  expect other.is_visible(nothing) and not other.is_visible("Pitch sheet for budget and flood")
}

// Four pins, with the longest of words in the widest of letters. Their chains go through subjects
// of her own, which are longer than any word of the web.
fn longest_notebook() -> Notebook {
  wide = "w".repeat(29)
  (first, second, one_stop, other_stop) = ("{wide}1", "{wide}2", "{wide}3", "{wide}4")
  var notebook = Notebook()
  notebook.associate(first, ["artificial intelligence"])
  notebook.associate(second, ["conspiracy theory"])
  notebook.associate(one_stop, ["artificial intelligence", "paperwork", "gold", "charity", "atom"])
  notebook.associate(other_stop, ["conspiracy theory", "insult", "greed", "fire", "troll"])
  for (scene, one, other) in [
    ("last-straw", "load", "straw"),
    ("golden-goose", "golden egg", "farmer"),
    ("watering-can", "watering can", "fire"),
    ("pandoras-box", "box", "troubles"),
  ] {
    pin = Pin(scene, Seat { subject: first, part: one }, Seat { subject: second, part: other })
    notebook.apply(:shortlist(:pin(pin, first, 0)))
    notebook.apply(:shortlist(:write(pin, :caption, "W".repeat(140))))
    for part in [one, other, "camel", "goose", "house", "firefighter", "opener"] {
      notebook.apply(:shortlist(:write(pin, :label(part), "W".repeat(30))))
    }
  }

  notebook
}

pub fn open_longest_pitch() -> BrowserTab {
  tab = open_tab("/?tab=shortlist")
  tab.store(:unsent, "notebook", json.encode(longest_notebook()))
  tab.click(css("[aria-label^='Pitch sheet for']"))
  tab
}

// The window stands for the part of a sheet that's inside its margins.
test "four roughs fit one sheet either way up, with the longest captions and chains" {
  set_time_limit(120s)
  tab = open_longest_pitch()
  trails = tab.texts(css(".trail"))
  expect trails.size == 8 and trails.count(it => it.split_text("→").list().size == 5) >= 6
  tab.click("Copy as text")
  tab.set_printing(true)
  expect not tab.is_visible("The pitch sheet is copied.") and not tab.is_visible("Print")

  // These are Letter and A4, upright and sideways.
  for (width, height) in [(739, 979), (979, 739), (717, 1046), (1046, 717)] {
    tab.resize(width, height)
    expect tab.bounding_box(css("html")).height <= F64(height)
    expect not tab.overflows_horizontally(css("html")) and not tab.is_visible(css(".pin"))
    for number in 1..=4 {
      rough = ".rough:nth-of-type({number})"
      room = tab.bounding_box(css(rough))
      pieces = tab.bounding_boxes(css("{rough} :is(h3, .sketch, figcaption, .trail)"))
      expect pieces.size == 5 and pieces[1].height >= 120.0
      for piece in pieces {
        expect piece.y >= room.y and piece.y + piece.height <= room.y + room.height + 0.5
        expect pieces.count(it => it.overlaps(piece)) == 1
      }
    }
  }
}

test "the longest pins and their pitch sheet fit a phone" {
  set_time_limit(120s)
  tab = open_longest_pitch()
  tab.resize(360, 740)
  expect not tab.overflows_horizontally(css("html, .pitch"))
  tab.press("escape")
  expect tab.count(css(".pin")) == 4 and not tab.overflows_horizontally(css("html, .pin"))
}

test "a pitch sheet stays open while another tab changes the order of the pairs" {
  set_time_limit(120s)
  tab = open_with_three_pins()
  tab.visit("/?first=election&second=drought")
  pin_cards(tab, ["All the eggs in one basket"])
  tab.click(css(".pair:nth-child({each(1, 2)}) .primary"))
  before = tab.bounding_box(css(".pitch"))
  pin_cards(open_tab("/"), ["Walking a tightrope"])
  expect tab.count(css(".pitch:modal")) == 1 and tab.bounding_box(css(".pitch")).x == before.x
}

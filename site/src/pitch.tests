import json
import test_tabs { BrowserTab, css, open_tab }
import ./notebook { Notebook }
import ./page_helpers {
  boat, dike, eggs, house_of_cards, open_pitch, open_with_her_words, open_with_three_pins,
  paper_sizes, pin_cards, pin_field, press_on_pin, tightrope,
}
import ./pins { Pin, Seat }

with test_tabs

// The titles on each sheet of the pitch sheet that's open.
fn titles_by_sheet(tab: BrowserTab) -> List<List<Text>> {
  List.filled_by(tab.count(css(".paper")), at => tab.texts(css(".paper:nth-of-type({at + 1}) h3")))
}

test "five roughs take two sheets, and each pair has a pitch sheet of its own" {
  tab = open_with_three_pins()
  tab.visit("/?first=flood&second=budget")
  pin_cards(tab, [tightrope, house_of_cards])
  open_pitch(tab)
  expect titles_by_sheet(tab)
    == [["1. {boat}", "2. {dike}", "3. {boat}", "4. {tightrope}"], ["5. {house_of_cards}"]]
  tab.visit("/?first=election&second=drought")
  pin_cards(tab, [eggs])
  open_pitch(tab, pair: "election and drought")
  expect titles_by_sheet(tab) == [["1. {eggs}"]]
}

test "the pitch sheet and its text have her labels, her caption and both chains" {
  tab = open_with_her_words()
  tab.reload()
  open_pitch(tab)
  expect tab.texts(css(".rough:first-of-type :is(.label text, figcaption, .trail)")) == [
    "City budget", "flood", "The Mayor", "We're making real progress.",
    "budget → afloat → the boat", "flood → the sea",
  ]
  tab.click("Copy as text")
  expect tab.copied() == """
    Roughs for budget and flood

    1. Bailing out a leaking boat
    Sketch with the boat labeled “City budget”, the sea labeled “flood”, the bailer labeled “The Mayor”.
    Caption: We're making real progress.
    budget → afloat → the boat
    flood → the sea

    2. The boy with his finger in the dike
    Sketch with the dike labeled “budget”, the sea labeled “flood”.
    budget → ceiling → the dike
    flood → rising water → the sea

    3. Bailing out a leaking boat
    Sketch with the leak labeled “budget”, the sea labeled “flood”.
    budget → deficit → the leak
    flood → the sea
    """
}

test "the text gives the subjects' labels first, and then the others in the scene's order" {
  tab = open_tab("/")
  pin_cards(tab, [boat])
  for (part, text) in [("boat", "City Hall"), ("bailer", "The Mayor"), ("leak", "Pensions")] {
    tab.type(pin_field(1, "Label for the {part}"), text)
  }

  open_pitch(tab)
  tab.click("Copy as text")
  expect tab.is_visible("The pitch sheet is copied.")
  expect tab.copied() == """
    Roughs for budget and flood

    1. Bailing out a leaking boat
    Sketch with the leak labeled “Pensions”, the sea labeled “flood”, the bailer labeled “The Mayor”, the boat labeled “City Hall”.
    budget → deficit → the leak
    flood → the sea
    """
}

test "a pin that's on hold is left out, and the others are numbered from 1" {
  tab = open_with_three_pins()
  press_on_pin(tab, 2, "Strike out ceiling – the dike")
  press_on_pin(tab, 2, "Strike out system – the dike")
  open_pitch(tab)
  expect titles_by_sheet(tab) == [["1. {boat}", "2. {boat}"]]
  tab.click("Undo")
  expect titles_by_sheet(tab) == [["1. {boat}", "2. {dike}", "3. {boat}"]]
  expect tab.texts(css(".trail.first"))[1] == "budget → funding → school → system → the dike"
}

test "an open pitch sheet follows another tab, until there's nothing to print or copy" {
  nothing = "All of these pins are on hold, so there's nothing to print or copy."
  tab = open_with_her_words()
  press_on_pin(tab, 1, "Drawn lately")
  open_pitch(tab)
  expect titles_by_sheet(tab) == [["1. {dike}"]]
  other = open_tab("/?tab=shortlist")
  press_on_pin(other, 2, "Strike out flood – rising water")
  tab.click("Copy as text")
  expect tab.copied() is some(text) and text.contains("1. {dike}") and not text.contains("rising")
  expect not tab.has_text(css(".pitch"), "rising") and not other.is_visible(nothing)
  press_on_pin(other, 2, "Drawn lately")
  expect tab.has_text(css(".pitch"), nothing) and titles_by_sheet(tab).is_empty()
  expect not tab.is_visible("Print") and not tab.is_visible("Copy as text")
  expect other.is_visible(nothing) and not other.is_visible("Pitch sheet for budget and flood")
}

// Four pins, with the longest of words in the widest of letters. Their chains go through subjects
// of her own, which are longer than any word of the web.
fn longest_notebook() -> Notebook {
  wide = "w".repeat(29)
  (first, second, one_stop, other_stop) = ("{wide}1", "{wide}2", "{wide}3", "{wide}4")
  var notebook = Notebook()
  notebook.associate(first, ["artificial intelligence"])
  notebook.associate(second, ["conspiracy theory"])
  notebook.associate(one_stop, ["artificial intelligence", "paperwork", "gold", "charity", "atom"])
  notebook.associate(other_stop, ["conspiracy theory", "insult", "greed", "fire", "troll"])
  for (scene, one, other) in [
    ("last-straw", "load", "straw"),
    ("golden-goose", "golden egg", "farmer"),
    ("watering-can", "watering can", "fire"),
    ("pandoras-box", "box", "troubles"),
  ] {
    pin = Pin(scene, Seat { subject: first, part: one }, Seat { subject: second, part: other })
    notebook.apply(:shortlist(:pin(pin, first, 0)))
    notebook.apply(:shortlist(:write(pin, :caption, "W".repeat(140))))
    for part in [one, other, "camel", "goose", "house", "firefighter", "opener"] {
      notebook.apply(:shortlist(:write(pin, :label(part), "W".repeat(30))))
    }
  }

  notebook
}

fn open_longest_pitch() -> BrowserTab {
  tab = open_tab("/?tab=shortlist")
  tab.store(:unsent, "notebook", json.encode(longest_notebook()))
  tab.click(css("[aria-label^='Pitch sheet for']"))
  tab
}

test "four roughs fit one sheet either way up, with the longest captions and chains" {
  set_time_limit(120s)
  tab = open_longest_pitch()
  trails = tab.texts(css(".trail"))
  expect trails.size == 8 and trails.count(it => it.split_text("→").list().size == 5) >= 6
  tab.click("Copy as text")
  tab.set_printing(true)
  expect not tab.is_visible("The pitch sheet is copied.") and not tab.is_visible("Print")

  for (width, height) in paper_sizes {
    tab.resize(width, height)
    expect tab.bounding_box(css("html")).height <= F64(height)
    expect not tab.overflows_horizontally(css("html")) and not tab.is_visible(css(".pin"))
    for number in 1..=4 {
      rough = ".rough:nth-of-type({number})"
      room = tab.bounding_box(css(rough))
      pieces = tab.bounding_boxes(css("{rough} :is(h3, .sketch, figcaption, .trail)"))
      expect pieces.size == 5 and pieces[1].height >= 120.0
      for piece in pieces {
        expect piece.y >= room.y and piece.y + piece.height <= room.y + room.height + 0.5
        expect pieces.count(it => it.overlaps(piece)) == 1
      }
    }
  }
}

test "the longest pins and their pitch sheet fit a phone" {
  set_time_limit(120s)
  tab = open_longest_pitch()
  tab.resize(360, 740)
  expect not tab.overflows_horizontally(css("html, .pitch"))
  tab.press("escape")
  expect tab.count(css(".pin")) == 4 and not tab.overflows_horizontally(css("html, .pin"))
}

test "a pitch sheet stays open while another tab changes the order of the pairs" {
  set_time_limit(120s)
  tab = open_with_three_pins()
  tab.visit("/?first=election&second=drought")
  pin_cards(tab, [eggs])
  tab.click(css(".pair:nth-child({each(1, 2)}) .primary"))
  before = tab.bounding_box(css(".pitch"))
  pin_cards(open_tab("/"), [tightrope])
  expect tab.count(css(".pitch:modal")) == 1 and tab.bounding_box(css(".pitch")).x == before.x
}

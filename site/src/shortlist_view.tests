import test_tabs { BrowserTab, css, open_tab, wait }
import ./page_helpers {
  add_link, boat, chain_on_pin, dike, eggs, house_of_cards, link_on, on_pin, open_with_three_pins,
  pin_cards, pin_count, pinned_cards, press_on_pin, show_shortlist, standings, tightrope, titles,
  watering_can,
}

with test_tabs

const three_casts: List<Text> = [
  "budget as the boat, and flood as the sea",
  "budget as the dike, and flood as the sea",
  "budget as the leak, and flood as the sea",
]

fn casts(tab: BrowserTab) -> List<Text> { tab.texts(css(".pin .gist")) }

test "her pins are listed in the order that she pinned them, and the search is as it was" {
  before = titles(open_tab("/", browser: "blank"))
  tab = open_with_three_pins()
  for _ in 0..2 {
    expect tab.texts(pin_count) == ["3"] and tab.texts(css(".pair h2")) == ["budget and flood"]
    expect titles(tab) == [boat, dike, boat] and casts(tab) == three_casts
    tab.click("Sketches")
    expect titles(tab) == before and before.size == 20
    show_shortlist(tab)
    tab.reload()
  }
}

test "swapped subjects are the same pair, and the pair that she last pinned for comes first" {
  tab = open_with_three_pins()
  tab.visit("/?first=flood&second=budget")
  expect pinned_cards(tab) == [boat, dike]
  pin_cards(tab, [tightrope, house_of_cards])
  expect tab.texts(pin_count) == ["5"] and tab.texts(css(".pair h2")) == ["budget and flood"]
  expect casts(tab)[3] == "budget as the rope, and flood as the drop"
  tab.visit("/?first=election&second=drought")
  pin_cards(tab, [eggs])
  expect tab.texts(css(".pair h2")) == ["election and drought", "budget and flood"]
  expect tab.texts(pin_count) == ["6"] and titles(tab)[0] == eggs
}

test "a strike recasts the card, but a pin keeps its parts and finds another chain" {
  tab = open_with_three_pins()
  tab.click("Sketches")
  tab.click(link_on(boat, "flood – the sea"))
  expect tab.attribute(css(".metaphor:first-child .drawing .second"), "data-part") == "bailer"
  expect pinned_cards(tab) == [dike]
  show_shortlist(tab)
  expect casts(tab) == three_casts
  for number in [1, 3] {
    expect chain_on_pin(tab, number, "second") == ["flood", "rising water", "the sea"]
  }
}

test "a pin takes chains of up to four links, and is on hold while it has none" {
  by_system: List<Text> = ["budget", "funding", "school", "system", "the dike"]
  tab = open_with_three_pins()
  press_on_pin(tab, 2, "Strike out ceiling – the dike")
  expect tab.is_visible("Struck out ceiling – the dike, in “{dike}” only.")
  expect chain_on_pin(tab, 2, "first") == by_system
  tab.click("Sketches")
  expect titles(tab).size == 19 and not titles(tab).has(dike)
  show_shortlist(tab)
  press_on_pin(tab, 2, "Strike out system – the dike")
  expect standings(tab) == ["Rough 1", "On hold", "Rough 2"] and casts(tab) == three_casts
  expect tab.texts(css(".hold p")) == ["budget no longer reaches the dike."]
  expect tab.count(on_pin(2, ".chain")) == 0
  expect titles(open_tab("/?reach=wild")).has(dike)
  tab.click("Undo")
  expect standings(tab) == ["Rough 1", "Rough 2", "Rough 3"]
  expect chain_on_pin(tab, 2, "first") == by_system
}

test "a pin is on hold while the link of her own that it needs is removed" {
  tab = open_tab("/?first=gates&first_typed=gates")
  add_link(tab, "gates", "charity")
  tab.visit("/?first=pandemic&second=gates")
  expect titles(tab).size == 6 and titles(tab)[0] == watering_can
  pin_cards(tab, [watering_can])
  expect casts(tab) == ["pandemic as the fire, and gates as the watering can"]
  tab.click("Remove: charity")
  expect tab.texts(css(".hold p")) == ["gates no longer reaches the watering can."]
  tab.click("Sketches")
  expect tab.value("Second subject") == "gates" and titles(tab).is_empty()
  show_shortlist(tab)
  tab.click("Undo")
  expect chain_on_pin(tab, 1, "second") == ["gates", "charity", "the watering can"]
}

test "a pin whose scene is out for today says so, and returns at midnight" {
  set_time_limit(120s)
  tab = open_with_three_pins()
  tab.click("Sketches")
  tab.click("Not today: {dike}")
  show_shortlist(tab)
  expect tab.texts(css(".hold p")) == ["Passed over, back tomorrow."]
  wait(15h + 1m)
  expect standings(tab) == ["Rough 1", "Rough 2", "Rough 3"]
}

test "Undo puts an unpinned pin back in its place" {
  tab = open_with_three_pins()
  press_on_pin(tab, 2, "Unpin")
  expect titles(tab) == [boat, boat] and tab.texts(pin_count) == ["2"]
  pin_cards(tab, [tightrope])
  tab.click("Undo")
  expect titles(tab) == [boat, dike, boat, tightrope]
}

test "Unpin all leaves the other pairs, and any pin that a frozen tab hasn't shown her" {
  tab = open_with_three_pins()
  tab.visit("/?first=election&second=drought")
  pin_cards(tab, [eggs])
  elsewhere = open_tab("/", browser: "elsewhere")
  elsewhere.store(:unsent, "notebook", tab.stored(:unsent, "notebook"))
  pin_cards(elsewhere, [tightrope])
  tab.store(:unsent, "notebook", elsewhere.stored(:unsent, "notebook"), is_heard: false)
  tab.click("Unpin all for budget and flood")
  expect tab.is_visible("Unpinned 3 roughs.")
  expect titles(tab) == [tightrope, eggs]
}

import test_tabs { BrowserTab, css, open_tab, wait }
import ./page_helpers {
  boat, dike, eggs, enter_subject, house_of_cards, link_on, open_pitch, pin_cards, pin_field,
  tightrope, titles, top_chain, watering_can,
}

with test_tabs

test "the page opens on a budget and a flood, with both chains shown" {
  tab = open_tab("/")
  expect titles(tab)[0] == boat
  expect top_chain(tab, "first") == ["budget", "deficit", "the leak"]
  expect top_chain(tab, "second") == ["flood", "the sea"]
  expect tab.texts(css(".facts"))[0] == "No. 1 · Saying · 3 links"
}

test "the example in README.md runs as it's shown" {
  tab = open_tab("/")
  expect titles(tab).size == 20 and titles(tab)[0] == boat
  tab.click(link_on(boat, "budget – deficit"))
  expect titles(tab)[0] == boat and top_chain(tab, "first") == ["budget", "afloat", "the boat"]
  pin_cards(tab, [boat])
  tab.type(pin_field(1, "Label for the boat"), "City Hall")
  tab.type(pin_field(1, "Caption"), "Keep bailing!")
  open_pitch(tab)
  tab.click("Copy as text")
  expect tab.copied() == """
    Roughs for budget and flood

    1. Bailing out a leaking boat
    Sketch with the boat labeled “City Hall”, the sea labeled “flood”.
    Caption: Keep bailing!
    budget → afloat → the boat
    flood → the sea
    """
}

test "a known subject counts as it's typed, and is kept in the address" {
  tab = open_tab("/")
  tab.type("First subject", "The Scandals")
  expect top_chain(tab, "first")[0] == "scandal"
  tab.press("enter")
  expect tab.value("First subject") == "scandal"
  tab.reload()
  expect tab.value("First subject") == "scandal" and tab.value("Second subject") == "flood"
}

test "half a word leaves the results alone, and offers the words that it could be" {
  tab = open_tab("/")
  tab.type("Second subject", "infl")
  expect top_chain(tab, "second")[0] == "flood"
  expect tab.texts(css("[role=option]")) == ["inflation", "influence", "influencer"]
  tab.click(css("[role=option]", text: "inflation"))
  expect top_chain(tab, "second")[0] == "inflation"
}

test "close chains have at most two links" {
  tab = open_tab("/")
  too_long = css(".chain li:nth-child(4)")
  expect tab.count(too_long) > 0
  tab.type("Chains", "Close: up to 2 links")
  expect tab.count(too_long) == 0 and titles(tab)[0] == boat
}

test "each reach has chains as long as it says, and none longer" {
  for (reach, links) in [("close", 2), ("loose", 3), ("wild", 4)] {
    tab = open_tab("/?reach={reach}")

    // A chain's first item is its subject.
    expect tab.count(css(".chain li:nth-child({links + 1})")) > 0
    expect tab.count(css(".chain li:nth-child({links + 2})")) == 0
  }
}

test "the sketch colors each subject's part, and points its label there" {
  tab = open_tab("/?first=flood&second=budget")
  card = ".metaphor:first-child"
  expect tab.attribute(css("{card} .drawing .first"), "data-part") == "sea"
  expect tab.attribute(css("{card} .drawing .second"), "data-part") == "leak"
  expect tab.texts(css("{card} .label text")) == ["flood", "budget"]

  // The sea's point is to the right of the leak's, so its label is on the right.
  expect tab.attribute(css("{card} .label.first path"), "d") == "M238 -20Q238 79 288 178"
  expect tab.attribute(css("{card} .label.second path"), "d") == "M82 -20Q82 40 100 100"
}

test "a missing or repeated subject is explained" {
  tab = open_tab("/")
  tab.type("Second subject", "budgets")
  expect titles(tab).is_empty() and tab.is_visible("That's the same subject twice")
  tab.type("Second subject", "")
  tab.press("tab")
  expect titles(tab).is_empty() and tab.is_visible("It takes two subjects")
  enter_subject(tab, "Second", "zeppelin")
  expect tab.is_visible("Nothing leads from “zeppelin” yet")
}

test "when nothing is within reach, longer chains can be tried" {
  tab = open_tab("/?first=doping&second=sewage&reach=close")
  expect tab.is_visible("No scene touches both")
  tab.click("Try longer chains")
  expect tab.value("Chains") == "loose" and not titles(tab).is_empty()
}

test "longer chains are offered until they're as long as they go" {
  set_time_limit(120s)
  tab = open_tab("/?first=doping&second=sewage&reach=close")
  tab.click("Try longer chains")
  for title in titles(tab) { tab.click("Not today: {title}") }
  tab.click("Try longer chains")
  expect tab.value("Chains") == "wild"
  for title in titles(tab) { tab.click("Not today: {title}") }
  expect tab.is_visible("No scene touches both") and not tab.is_visible("Try longer chains")
}

test "a surprise is two different subjects that have scenes in common" {
  tab = open_tab("/")
  for _ in 0..5 {
    before = tab.address()
    tab.click("Surprise me")
    wait(1s)
    expect tab.address() != before and titles(tab).size >= 3
    expect top_chain(tab, "first")[0] == tab.value("First subject")
    expect tab.value("First subject") != tab.value("Second subject")
  }
}

// Opens the page for someone who has drawn this many of the catalog's scenes lately.
fn open_having_drawn(count: Size, address: Str) -> BrowserTab {
  rests =
    catalog.scenes[..count].map(it => `"` + it.id + `":{"reason":"drawn","since":"2027-03-01"}`)
  tab = open_tab(address)
  tab.store(:unsent, "notebook", "\{\"rests\":\{{rests.join(",")}\}\}")
  tab
}

test "a surprise with close chains finds a scene after a month of drawing" {
  tab = open_having_drawn(30, "/?reach=close")
  expect tab.texts(css(".badge")) == ["30"]
  for _ in 0..20 {
    tab.click("Surprise me")
    expect not titles(tab).is_empty()
  }
}

test "at any reach, a surprise is two different subjects, with a scene while eight are left" {
  set_time_limit(120s)
  drawn = each(24, 40, 48)
  tab = open_having_drawn(drawn, "/?reach={each("close", "loose", "wild")}")
  for _ in 0..4 {
    tab.click("Surprise me")
    expect tab.value("First subject") != tab.value("Second subject")
    expect titles(tab).is_empty() == (drawn == catalog.scenes.size)
  }
}

// These answers come from a separate program that tried every walk through the catalog's files.
test "the results are in order of length, and then of general words" {
  tab = open_tab("/")
  expect titles(tab).first_items(7)
    == [boat, dike, tightrope, watering_can, eggs, house_of_cards, "Sweeping it under the rug"]
  expect tab.texts(css(".facts")).first_items(6) == [
    "No. 1 · Saying · 3 links",
    "No. 2 · Fable · 4 links",
    "No. 3 · Stock scene · 4 links, 1 very general",
    "No. 4 · Stock scene · 4 links, 1 very general",
    "No. 5 · Saying · 4 links, 2 very general",
    "No. 6 · Saying · 5 links",
  ]
  expect tab.texts(css(".metaphor:nth-child(5) .chain li")) == [
    "budget",
    "money very general",
    "the eggs",
    "flood",
    "danger very general",
    "the banana skin",
  ]
  expect titles(tab).size == 20 and titles(tab).last() == "Big fish eats little fish"
}

test "a suggestion can be picked with the keys" {
  tab = open_tab("/")
  tab.type("Second subject", "infl")
  for key in ["down", "down", "enter"] { tab.press(key) }
  expect tab.value("Second subject") == "influence" and top_chain(tab, "second")[0] == "influence"
}

test "every view fits a phone, even with the longest of subjects" {
  tab = open_tab("/")
  tab.resize(360, 740)
  for view in ["sketches", "map", "shortlist", "catalog", "notebook"] {
    tab.visit("/?tab={view}&first=artificial+intelligence&reach=wild")
    expect not tab.overflows_horizontally(css("html"))
  }

  tab.visit("/?first={"w".repeat(60)}")
  expect not tab.overflows_horizontally(css("html"))
}

test "random use never breaks the page" {
  set_time_limit(5m)
  for view in ["sketches", "map", "catalog", "notebook"] {
    open_tab("/?tab={view}", browser: view).run_random_steps(60)
  }
}

import test_tabs { BrowserTab, css, open_tab, wait }
import ./page_helpers { add_link, boat, dike, enter_subject, titles, top_chain, watering_can }

with test_tabs

fn offers(tab: BrowserTab) -> List<Text> { tab.texts(css(".offer button")) }

// How many scenes there are, and the first one's title and labels.
fn found(tab: BrowserTab) -> (Int, Text, Text) {
  labels = tab.texts(css(".metaphor:first-child .label text"))
  (titles(tab).size, titles(tab).first() else "", labels.join(", "))
}

fn expect_unlinked(tab: BrowserTab, subject: Str) {
  expect titles(tab).is_empty() and offers(tab).is_empty()
  expect tab.is_visible("The web doesn't know {subject} yet. What does it make you think of?")
  expect tab.value("First subject") == subject
}

fn open_with_gates_kept() -> BrowserTab {
  tab = open_tab("/?second=pandemic")
  enter_subject(tab, "First", "Gates")
  tab.click("Keep “gates”")
  tab
}

fn open_with_gates_linked() -> BrowserTab {
  tab = open_with_gates_kept()
  add_link(tab, "gates", "billionaire")
  add_link(tab, "gates", "charity")
  tab
}

test "a subject that's taken for another word can be kept, and still is after a reload" {
  tab = open_tab("/")
  enter_subject(tab, "First", "Gates")
  enter_subject(tab, "Second", "pandemic")
  expect found(tab) == (4, dike, "gate, pandemic") and offers(tab) == ["Keep “gates”"]
  expect tab.texts(css(".offer.first span")) == ["“gates” is taken for gate."]
  tab.click("Keep “gates”")
  expect_unlinked(tab, "gates")
  tab.reload()
  expect_unlinked(tab, "gates")
}

test "a kept subject with links is found by typing it, and so is the web's word" {
  set_time_limit(120s)
  tab = open_with_gates_linked()
  expect found(tab) == (8, watering_can, "gates, pandemic")
    and top_chain(tab, "first")[0] == "gates"
  expect tab.texts(css(".facts"))[0].contains("4 links")
  enter_subject(tab, "First", "gate")
  expect found(tab) == (4, dike, "gate, pandemic") and offers(tab).is_empty()
  enter_subject(tab, "First", "Gates")
  expect found(tab) == (8, watering_can, "gates, pandemic") and offers(tab).is_empty()
  tab.click("Open: {watering_can}")
  tab.click("Copy notes")
  expect (tab.copied() else "").starts_with("{watering_can}: gates as the ")
}

test "a kept subject is still itself for someone else, and once its links have gone" {
  tab = open_with_gates_linked()
  enter_subject(tab, "First", "gate")
  enter_subject(tab, "First", "Gates")
  expect_unlinked(open_tab(tab.address(), browser: "editor"), "gates")
  tab.click("Remove: billionaire")
  wait(1s)
  tab.click("Remove: charity")
  expect_unlinked(tab, "gates")
  tab.reload()
  expect_unlinked(tab, "gates")
}

test "two subjects that are taken for the same word can each be kept" {
  tab = open_tab("/")
  enter_subject(tab, "First", "the King")
  enter_subject(tab, "Second", "Queen")
  expect tab.is_visible("That's the same subject twice")
  expect offers(tab) == ["Keep “king”", "Keep “queen”"]
  tab.click("Keep “king”")
  add_link(tab, "king", "throne")
  expect found(tab) == (1, "King Canute and the tide", "king, monarchy")
  tab.click("Keep “queen”")
  tab.reload()
  expect tab.is_visible("Nothing leads from “queen” yet") and offers(tab).is_empty()
}

test "other spaces and hyphens bring the offer, and capitals or an article don't" {
  tab = open_tab("/")
  for (typed, answer) in [
    ("heat wave", (13, "Skating on thin ice", "heatwave, flood")),
    ("cover up", (6, "Sweeping it under the rug", "cover-up, flood")),
    ("trade-war", (12, boat, "trade war, flood")),
  ] {
    enter_subject(tab, "First", typed)
    expect found(tab) == (answer.0, answer.1, answer.2) and offers(tab) == ["Keep “{typed}”"]
  }

  for typed in ["The Budget", "  a  BUDGÉT "] {
    enter_subject(tab, "First", typed)
    expect titles(tab).size == 20 and offers(tab).is_empty()
  }
}

test "the offer stays until she changes that subject" {
  tab = open_tab("/")
  tab.type("First subject", "Gates")
  tab.press("tab")
  expect tab.is_focused("Second subject")
  enter_subject(tab, "Second", "pandemic")
  tab.press_in("First subject", "enter")
  tab.click("Map")
  wait(1m)
  tab.reload()
  expect offers(tab) == ["Keep “gates”"] and tab.value("First subject") == "gate"
  match each("the web's word", "a suggestion", "an unknown word", "a surprise") {
    "the web's word" => enter_subject(tab, "First", "gate")
    "a suggestion" => {
      tab.type("First subject", "Gates")
      tab.click(css("[role=option]", text: "gate"))
    }
    "an unknown word" => enter_subject(tab, "First", "zeppelin")
    else => tab.click("Surprise me")
  }

  expect offers(tab).is_empty() and not tab.address().contains("typed")
}

test "a kept subject with no links outlasts a visit to its field, and being typed again" {
  tab = open_with_gates_kept()
  tab.press_in("First subject", "enter")
  tab.press("tab")
  expect_unlinked(tab, "gates")
  tab.type("First subject", "Gates")
  expect titles(tab).is_empty()
  tab.press("tab")
  expect_unlinked(tab, "gates")
  tab.click(css(".near button", text: "gate"))
  expect found(tab) == (4, dike, "gate, pandemic") and offers(tab).is_empty()
}

test "a kept subject shares neither links nor strikes with the web's word" {
  tab = open_tab("/?first=gate&second=pandemic")
  word = top_chain(tab, "first")[1]
  enter_subject(tab, "First", "Gates")
  tab.click("Keep “gates”")
  add_link(tab, "gates", word)
  tab.click(css(".metaphor:first-child [aria-label='Strike out gates – {word}']"))
  expect titles(tab).is_empty()
  add_link(tab, "gates", "billionaire")
  enter_subject(tab, "First", "gate")
  expect found(tab) == (4, dike, "gate, pandemic") and top_chain(tab, "first")[1] == word
}

test "an older address still works, and its subject outlasts her last link from it" {
  tab = open_tab("/?first=Gates&second=covid")
  expect found(tab) == (4, dike, "gate, pandemic")
  expect offers(tab) == ["Keep “gates”", "Keep “covid”"]

  tab.store(:unsent, "notebook", `{"own":{"heat wave":["deficit"]}}`)
  tab.visit("/?first=heat+wave")
  expect top_chain(tab, "first") == ["heat wave", "deficit", "the leak"] and offers(tab).is_empty()
  expect_unlinked(open_tab(tab.address(), browser: "editor"), "heat wave")
  match each("by its chip", "in another tab") {
    "by its chip" => tab.click("Remove: deficit")
    else => open_tab("/?tab=notebook").click("Remove your links from heat wave")
  }

  expect_unlinked(tab, "heat wave")
}

test "what was taken for a subject of her own stays that subject when its last link goes" {
  tab = open_tab("/")
  tab.store(:unsent, "notebook", `{"own":{"king":["throne"]}}`)
  enter_subject(tab, "First", "Kings")
  tab.click("Remove: throne")
  expect tab.is_visible("Nothing leads from “king” yet") and offers(tab) == ["Keep “kings”"]
}

test "a name that's spelled like a word of the web needs a longer one" {
  tab = open_tab("/")
  enter_subject(tab, "First", "ICE")
  expect top_chain(tab, "first")[0] == "ice" and offers(tab).is_empty()
  enter_subject(tab, "First", "ICE agents")
  expect_unlinked(tab, "ice agents")
}

test "an article is dropped with no offer, even from a name that needs it" {
  tab = open_tab("/")
  enter_subject(tab, "First", "A levels")
  expect_unlinked(tab, "levels")
}

test "each offer is just under its own field, on a desk and on a phone" {
  tab = open_tab("/?first=artificial-intelligence&second=conspiracy+theories")
  for width in [1280, 720, 360] {
    tab.resize(width, 800)
    expect not tab.overflows_horizontally(css("html"))
    for side in ["first", "second"] {
      (field, offer) =
        (tab.bounding_box(css(".field.{side}")), tab.bounding_box(css(".offer.{side}")))
      expect offer.x == field.x and (offer.y - field.y - field.height).abs() < 8.0
    }
  }
}

test "a press on a tab lands, though leaving the field opens her own links above it" {
  tab = open_tab("/")
  _ = tab.bounding_box(css("html"))  // Only a browser with layout can miss a click.
  tab.type("Second subject", "zeppelin")
  tab.click("Catalog")
  expect tab.count(css(".entry")) == 48 and tab.is_visible("Words to link to zeppelin")

  // The subject is still settled first, so what the press does comes after it.
  tab.type("Second subject", "blimp")
  tab.click("Surprise me")
  expect tab.value("Second subject") != "blimp" and tab.count(css(".own-links")) == 0
}

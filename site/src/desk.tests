import test_tabs { browser_only, css, open_blank_tab, open_tab, wait }
import ./page_helpers {
  boat, dike, link_anywhere, link_on, notice, tightrope, titles, top_chain, unsaved_warning,
}

with test_tabs

const not_saved = "This couldn't be saved"

test "a struck link leaves every card, and a scene with another chain stays" {
  tab = open_tab("/")
  expect tab.count(link_anywhere("budget – deficit")) == 2
  tab.click(link_on(boat, "budget – deficit"))
  expect tab.count(link_anywhere("budget – deficit")) == 0
  expect top_chain(tab, "first") == ["budget", "afloat", "the boat"]
  expect tab.is_visible("Struck out budget – deficit. No scene depended on it alone.")
}

test "the scenes that needed a link go with it, and Undo brings them back" {
  tab = open_tab("/")
  before = titles(tab)
  tab.click(link_on("The desert island", "flood – village"))
  expect tab.texts(css(".tally strong")) == ["18 of 48 scenes"]
  expect tab.is_visible("Struck out flood – village. 2 scenes went with it.")
  tab.click("Undo")
  expect titles(tab) == before and tab.texts(css(".tally strong")) == ["20 of 48 scenes"]
}

test "a link to a part is struck out of its own scene alone, and the page says so" {
  (link, deck_chairs) = ("rising water – the sea", "Rearranging the deck chairs")
  tab = open_tab("/")
  expect tab.attribute(link_on(dike, link), "data-tip") == "Strike out {link}, in “{dike}” only"
  tab.click(link_on(dike, link))
  expect tab.is_visible("Struck out {link}, in “{dike}” only. No scene depended on it alone.")
  expect tab.count(link_on(dike, link)) == 0 and tab.count(link_on(deck_chairs, link)) == 1

  // The two links have the same words, so their Restore buttons have to name the scenes.
  tab.click(link_on(deck_chairs, link))
  tab.visit("/?tab=notebook")
  tab.click("Restore {link}, in “{dike}” only")
  tab.click("Sketches")
  expect tab.count(link_on(dike, link)) == 1 and tab.count(link_on(deck_chairs, link)) == 0
}

test "a strike holds after a reload, for other subjects and in the other direction" {
  tab = open_tab("/?first=deficit&second=flood&reach=wild")
  expect tab.count(link_anywhere("deficit – budget")) > 0
  tab.visit("/")
  tab.click(link_on(boat, "budget – deficit"))
  tab.visit("/?first=deficit&second=flood&reach=wild")
  expect tab.count(link_anywhere("deficit – budget")) == 0 and not titles(tab).is_empty()
}

test "two tabs keep each other's strikes, and Undo takes back only its own" {
  (one, other) = (open_tab("/"), open_tab("/"))
  one.click(link_on(boat, "budget – deficit"))
  other.click(link_on(boat, "flood – the sea"))
  expect one.count(link_anywhere("flood – the sea")) == 0
    and other.count(link_anywhere("budget – deficit")) == 0
  one.click("Undo")
  expect other.count(link_anywhere("flood – the sea")) == 0
    and other.count(link_anywhere("budget – deficit")) > 0
}

test "a strike holds on the page when the browser has no room to save it" {
  tab = open_tab("/")
  tab.set_storage_full(true)
  tab.click(link_on(boat, "budget – deficit"))
  tab.click(link_on(boat, "flood – the sea"))
  expect tab.count(link_anywhere("budget – deficit")) == 0
    and tab.count(link_anywhere("flood – the sea")) == 0
}

test "she's told when a strike couldn't be saved, and the warning outlasts the notice" {
  tab = open_tab("/")
  tab.set_storage_full(true)
  tab.click("Strike out flood – rain")
  expect tab.has_text(notice, "Struck out flood – rain.") and tab.has_text(notice, not_saved)
  wait(1m)
  expect tab.count(notice) == 0 and tab.has_text(unsaved_warning, "couldn't save your notebook")

  // The warning was true.
  tab.reload()
  expect tab.count(link_anywhere("flood – rain")) == 1 and tab.count(unsaved_warning) == 0
}

test "once there's room, the next change saves the earlier ones too, and the warning goes" {
  tab = open_tab("/")
  tab.set_storage_full(true)
  tab.click("Strike out flood – rain")
  tab.click("Drawn lately: {dike}")
  expect tab.has_text(notice, "is set aside") and tab.has_text(notice, not_saved)
  tab.set_storage_full(false)
  tab.click(link_on(boat, "budget – deficit"))
  expect tab.count(unsaved_warning) == 0 and not tab.has_text(notice, not_saved)
  tab.reload()
  expect tab.count(link_anywhere("flood – rain")) == 0
    and tab.count(link_anywhere("budget – deficit")) == 0
  expect not titles(tab).has(dike)
}

test "a tab that couldn't save never erases another tab's strike, and saves again" {
  (one, other) = (open_tab("/"), open_tab("/"))
  one.set_storage_full(true)
  one.click("Strike out flood – rain")
  one.set_storage_full(false)
  other.click(link_on(boat, "budget – deficit"))
  one.click(link_on(boat, "flood – the sea"))
  expect not one.has_text(notice, not_saved) and one.count(unsaved_warning) == 0
  one.reload()
  expect one.count(link_anywhere("budget – deficit")) == 0
    and one.count(link_anywhere("flood – the sea")) == 0
}

test "a tab that couldn't save keeps a strike that was saved while it was frozen" {
  tab = open_tab("/")
  tab.set_storage_full(true)
  tab.click("Strike out flood – rain")
  tab.set_storage_full(false)
  theirs = `{"struck":[{"from":{"word":"budget"},"to":{"word":"deficit"}}]}`
  tab.store(:unsent, "notebook", theirs, is_heard: false)
  tab.click(link_on(boat, "flood – the sea"))
  tab.visit("/?tab=notebook")
  expect tab.texts(css(".struck del")) == ["flood – the sea", "flood – rain", "budget – deficit"]
}

test "a tab that once couldn't save takes another tab's strike, and doesn't lose its own" {
  (one, other) = (open_tab("/"), open_tab("/"))
  one.set_storage_full(true)
  one.click("Strike out flood – rain")
  one.set_storage_full(false)
  other.click(link_on(boat, "budget – deficit"))
  expect one.count(link_anywhere("budget – deficit")) == 0 and one.count(unsaved_warning) == 0
  one.reload()
  expect one.count(link_anywhere("budget – deficit")) == 0
    and one.count(link_anywhere("flood – rain")) == 0
}

test "a Restore that couldn't be saved still holds once another tab has saved" {
  one = open_tab("/")
  one.click("Strike out flood – rain")
  one.visit("/?tab=notebook")
  one.set_storage_full(true)
  one.click("Restore flood – rain")
  one.set_storage_full(false)
  open_tab("/").click(link_on(boat, "budget – deficit"))
  one.reload()
  expect one.texts(css(".struck del")) == ["budget – deficit"]
}

test "a tab that couldn't save keeps all its strikes if what's stored is erased or damaged" {
  tab = open_tab("/")
  tab.click("Strike out flood – rain")
  tab.set_storage_full(true)
  tab.click(link_on(boat, "flood – the sea"))
  tab.set_storage_full(false)
  left: Text? = each(none, "\{broken")
  tab.store(:unsent, "notebook", left)
  tab.visit("/?tab=notebook")
  expect tab.texts(css(".struck del")) == ["flood – the sea", "flood – rain"]
}

test "a scene that's passed over comes back the next day, and a drawn one doesn't" {
  set_time_limit(120s)
  tab = open_tab("/")
  tab.click("Drawn lately: {boat}")
  tab.click("Not today: {dike}")
  expect titles(tab)[0] == tightrope
  wait(24h)
  expect titles(tab)[0] == dike
  tab.close()
  wait(24h * 28)
  expect titles(open_tab("/"))[0] == dike
}

test "a scene comes back at her own midnight, and not at Greenwich's" {
  // The tests' clock starts just after 09:00 UTC, which is 18:00 in Tokyo.
  tab = open_blank_tab()
  tab.set_time_zone("Asia/Tokyo")
  tab.visit("/")
  tab.click("Not today: {boat}")
  wait(5h + 55m)
  expect titles(tab)[0] == dike
  wait(10m)
  expect titles(tab)[0] == boat
}

test "Undo brings back only the scene that was last set aside" {
  tab = open_tab("/")
  tab.click("Drawn lately: {boat}")
  tab.click("Drawn lately: {dike}")
  tab.click("Undo")
  expect titles(tab)[0] == dike and not titles(tab).has(boat)
}

test "a double click strikes out one link, and not the one that takes its place" {
  tab = open_tab("/")
  place = tab.bounding_box(link_on(boat, "budget – deficit"))
  tab.double_click(link_on(boat, "budget – deficit"))
  expect tab.bounding_box(link_on(boat, "budget – afloat")).overlaps(place)
  expect top_chain(tab, "first") == ["budget", "afloat", "the boat"]
  tab.double_click("Not today: {boat}")
  expect titles(tab)[0] == dike
}

test "a notebook that can't be read is reported, and the page still works" {
  tab = open_tab("/")
  expect tab.count(css(".alert")) == 0
  tab.store(:unsent, "notebook", "\{broken")
  tab.reload()
  expect tab.has_text(css(".alert"), "couldn't be read") and titles(tab)[0] == boat
}

test "striking out link after link ends with nothing, and none of them ever returns" {
  tab = open_tab("/?reach=close")
  var struck = List<Text>()
  while not titles(tab).is_empty() {
    [from, to, ..] = top_chain(tab, "first") else panic("a chain has at least two stops")
    tab.click(link_on(titles(tab)[0], "{from} – {to}"))
    struck.push("{from} – {to}")
    wait(1s)
    expect struck.all(link => tab.count(link_anywhere(link)) == 0)
  }

  expect tab.is_visible("No scene touches both") and struck.size > 3
}

test "setting a scene aside can be undone, and the page says when few are left" {
  tab = open_tab("/?reach=close")
  expect tab.has_text(css(".tally"), "until a few remain")
  tab.click("Drawn lately: {boat}")
  expect tab.is_visible("“{boat}” is set aside for 30 days.")
  expect tab.texts(css(".tally")) == ["4 of 48 scenes touch both. Time to draw."]
  tab.click("Undo")
  expect titles(tab)[0] == boat
}

const chain_styles: Str = embed "chain_view.css"
const page_styles: Str = embed "../style.css"

// A test can't ask how text is decorated, so this reads the styles that a card's chains get.
test "the word that takes a struck one's place under the pointer isn't crossed out" {
  tab = open_tab("/")
  tab.click(link_on(boat, "flood – the sea"))
  expect top_chain(tab, "second") == ["flood", "rescue", "the bailer"]
  expect tab.count(css("del")) == 0
  expect not chain_styles.contains("line-through") and not page_styles.contains("line-through")
}

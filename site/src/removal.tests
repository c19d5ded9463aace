import test_tabs { BrowserTab, css, open_tab, wait }
import ./page_helpers { add_link, notice, titles }

with test_tabs

const box = "Words to link to bus lanes"

fn open_with_two_links(address: Str = "/?first=bus+lanes") -> BrowserTab {
  tab = open_tab(address)
  add_link(tab, "bus lanes", "deficit")
  add_link(tab, "bus lanes", "gridlock")
  tab
}

fn chips(tab: BrowserTab, side: Str = "first") -> List<Text> {
  tab.texts(css(".own-links.{side} .chip")).map(it => it.replace(" ×", ""))
}

// The wait keeps the next press from being taken for half of a double click.
fn remove(tab: BrowserTab, word: Str) {
  tab.click("Remove: {word}")
  wait(1s)
}

test "one Undo puts back all the chips that Backspace took" {
  tab = open_with_two_links()
  before = titles(tab)
  expect before.size == 3 and not tab.is_visible("Undo")
  tab.press_in(box, "backspace")
  expect tab.is_visible("Removed bus lanes – gridlock.")
  tab.press("backspace")
  expect tab.is_visible("Removed bus lanes – deficit, gridlock.")
  expect chips(tab).is_empty() and titles(tab).is_empty()
  tab.click("Undo")
  expect chips(tab) == ["deficit", "gridlock"] and titles(tab) == before
  tab.reload()
  expect chips(tab) == ["deficit", "gridlock"]
}

test "a Backspace that's held down loses nothing that Undo doesn't put back" {
  tab = open_with_two_links()
  tab.focus(box)
  tab.key_down("backspace")
  for _ in 0..4 { tab.key_repeat("backspace") }
  tab.key_up("backspace")
  tab.click("Undo")
  expect chips(tab) == ["deficit", "gridlock"]
}

test "a link that was struck out is put back struck out" {
  tab = open_with_two_links()
  tab.click(css(".metaphor:first-child [aria-label='Strike out bus lanes – deficit']"))
  expect titles(tab).is_empty()
  remove(tab, "deficit")
  tab.click("Undo")
  expect chips(tab) == ["gridlock", "deficit (struck out)"] and titles(tab).is_empty()
}

test "Undo keeps a link that she has added since, and doubles none" {
  tab = open_with_two_links()
  remove(tab, "deficit")
  add_link(tab, "bus lanes", "road")
  add_link(tab, "bus lanes", "deficit")
  remove(tab, "gridlock")
  expect tab.is_visible("Removed bus lanes – gridlock.")
  remove(tab, "deficit")
  tab.click("Undo")
  expect chips(tab) == ["road", "deficit", "gridlock"]
  expect (tab.stored(:unsent, "notebook") else "").contains(`["road","deficit","gridlock"]`)
}

test "Undo leaves out a link whose notice had gone" {
  tab = open_with_two_links("/?first=bus+lanes&linking=true")
  add_link(tab, "flood", "mud")
  remove(tab, "gridlock")
  match each("ran out", "dismissed", "a strike", "a rest", "another subject") {
    "ran out" => {
      tab.hover(css("h1"))
      wait(11s)
    }
    "dismissed" => tab.click("Dismiss")
    "a strike" => tab.click(css(".metaphor:first-child .first li:nth-child(2) .strike"))
    "a rest" => tab.click("Not today: {titles(tab)[0]}")
    else => remove(tab, "mud")
  }

  wait(1s)
  others = chips(tab, side: "second")
  remove(tab, "deficit")
  expect tab.is_visible("Removed bus lanes – deficit.")
  tab.click("Undo")
  expect chips(tab).size == 1 and chips(tab)[0].starts_with("deficit")
  expect chips(tab, side: "second") == others
}

test "the notebook's Remove joins a chip's notice, and Undo keeps another tab's changes" {
  tab = open_with_two_links("/?first=bus+lanes&tab=notebook")
  remove(tab, "gridlock")
  tab.click("Remove your links from bus lanes")
  other = open_tab("/?first=bus+lanes")
  add_link(other, "bus lanes", "road")
  add_link(other, "bus lanes", "deficit")
  other.click(css(".metaphor:first-child [aria-label='Strike out bus lanes – deficit']"))
  tab.click("Undo")
  expect chips(other) == ["road", "deficit (struck out)", "gridlock"] and chips(tab) == chips(other)
}

test "a removal that couldn't be saved says so, and can still be undone" {
  tab = open_with_two_links()
  tab.set_storage_full(true)
  add_link(tab, "bus lanes", "road")
  add_link(tab, "bus lanes", "traffic")
  remove(tab, "road")
  expect tab.has_text(notice, "Removed bus lanes – road. This couldn't be saved")
  tab.click("Undo")
  expect chips(tab) == ["deficit", "gridlock", "traffic", "road"]
}

test "Undo and the offer fit a phone, even with the longest of subjects" {
  subject = "w".repeat(29)
  tab = open_tab("/?first={subject}")
  tab.resize(360, 740)
  add_link(tab, subject, "deficit")
  tab.visit("/?first={subject}s")
  remove(tab, "deficit")
  for button in ["Undo", "Keep “{subject}s”"] {
    place = tab.bounding_box(button)
    expect place.x + place.width <= tab.bounding_box(css(".masthead")).width + 15.0
  }
}

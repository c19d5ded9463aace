import test_tabs { BrowserTab, css, open_tab }
import ./app { titles }

with test_tabs

const boat = "Bailing out a leaking boat"
const dike = "The boy with his finger in the dike"
const on_board = css(".board .pin-button")

pub fn pinned_cards(tab: BrowserTab) -> List<Text> {
  tab.texts(css(".metaphor:has(.pin-button[aria-pressed=true]) h3"))
}

test "a result shows whether its own casting is pinned, on its card, the board and the map" {
  tab = open_tab("/")
  tab.click("Pin: {dike}")
  tab.click("Open: {boat}")
  tab.click("budget as the boat, and flood as the sea")
  tab.click(on_board)
  expect tab.texts(on_board) == ["Pinned"]
  expect tab.texts(css(".board label:has(.pin-mark) .parts")) == ["boat and sea"]
  tab.click("budget as the sea, and flood as the boat")
  expect tab.texts(on_board) == ["Pin"]
  tab.press("escape")
  expect pinned_cards(tab) == [dike]
  tab.visit("/?tab=map&first=flood&second=budget")
  expect tab.texts(css(".scenes li:has(.pin-mark)")) == [dike]
}

test "pressing Pinned unpins the result, and Undo pins it again" {
  tab = open_tab("/")
  before = titles(tab)
  tab.click("Pin: {dike}")
  tab.reload()
  expect pinned_cards(tab) == [dike] and titles(tab) == before
  tab.click("Pin: {dike}")
  expect pinned_cards(tab).is_empty() and tab.is_visible("Unpinned “{dike}”.")
  tab.click("Undo")
  expect pinned_cards(tab) == [dike]
}

test "a pin that couldn't be saved gets a notice, since the board covers the page's warning" {
  tab = open_tab("/")
  tab.click("Open: {boat}")
  tab.set_storage_full(true)
  tab.click(on_board)
  expect tab.has_text(css("[data-kind=warning]"), "Pinned “{boat}”. This couldn't be saved")
}

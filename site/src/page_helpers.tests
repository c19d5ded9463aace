// What the page's tests share. A helper that only one file needs stays in that file, and those that
// need no page are in rule_helpers.tests.
import test_tabs { BrowserTab, css, open_tab, wait }

// Scenes. The first three are the first cards for budget and flood, in order.

pub const boat = "Bailing out a leaking boat"
pub const dike = "The boy with his finger in the dike"
pub const tightrope = "Walking a tightrope"
pub const watering_can = "Fighting a fire with a watering can"
pub const eggs = "All the eggs in one basket"
pub const house_of_cards = "A house of cards"

// The whole page.

pub const notice = css(".toast")
pub const unsaved_warning = css(".unsaved")

// The pixels inside the margins of Letter and A4, upright and sideways. A window of that size
// stands for the sheet.
pub const paper_sizes = [(739, 979), (979, 739), (717, 1046), (1046, 717)]

// `kind` is "info", "success", "warning" or "error".
pub fn notice_of(kind: Str) -> Text { css(".toast[data-kind={kind}]") }

// These two tabs' labels end with a count, so they're found by their places.
const shortlist_tab = "[role=tab]:nth-child(3)"
const notebook_tab = "[role=tab]:last-child"

pub const pin_count = css("{shortlist_tab} .badge")

pub fn show_shortlist(tab: BrowserTab) { tab.click(css(shortlist_tab)) }
pub fn show_notebook(tab: BrowserTab) { tab.click(css(notebook_tab)) }

// The subjects.

// `field` is "First" or "Second".
pub fn enter_subject(tab: BrowserTab, field: Str, text: Str) {
  tab.type("{field} subject", text)
  tab.press("enter")
}

pub fn add_link(tab: BrowserTab, subject: Str, word: Str) {
  tab.type("Words to link to {subject}", word)
  tab.press("enter")
}

// The cards, and an open sketch.

// The titles of the cards that are showing, whether they're results, pins or the catalog's.
pub fn titles(tab: BrowserTab) -> List<Text> { tab.texts(css(".metaphor h3")) }

pub fn pinned_cards(tab: BrowserTab) -> List<Text> {
  tab.texts(css(".metaphor:has(.pin-button[aria-pressed=true]) h3"))
}

// The stops of one of the chains on the first card. `side` is "first" or "second".
pub fn top_chain(tab: BrowserTab, side: Str) -> List<Text> {
  tab.texts(css(".metaphor:first-child .chain.{side} .stop"))
}

// The button that strikes out a link, on one scene's card.
pub fn link_on(title: Str, link: Str) -> Text {
  css(".metaphor[aria-label=\"{title}\"] [aria-label=\"Strike out {link}\"]")
}

// Every button that strikes out a link, so one for each place that shows it.
pub fn link_anywhere(link: Str) -> Text { css("[aria-label=\"Strike out {link}\"]") }

pub const pin_on_board = css(".board .pin-button")

// It ends on the Shortlist.
pub fn pin_cards(tab: BrowserTab, cards: [Str]) {
  tab.click("Sketches")
  for title in cards {
    wait(1s)
    tab.click("Pin: {title}")
  }

  show_shortlist(tab)
}

// The Shortlist.

// Something on one of the first pair's pins, which are counted from 1.
pub fn on_pin(number: Int, selector: Str) -> Text {
  css(".pair:first-child .pin:nth-child({number}) {selector}")
}

pub fn pin_field(number: Int, name: Str) -> Text { on_pin(number, "input[aria-label^='{name}']") }

// The wait keeps the press from being taken for half of a double click.
pub fn press_on_pin(tab: BrowserTab, number: Int, label: Str) {
  wait(1s)
  tab.click(on_pin(number, "[aria-label^=\"{label}\"]"))
}

pub fn chain_on_pin(tab: BrowserTab, number: Int, side: Str) -> List<Text> {
  tab.texts(on_pin(number, ".chain.{side} .stop"))
}

pub fn standings(tab: BrowserTab) -> List<Text> { tab.texts(css(".pin .facts")) }

pub fn open_pitch(tab: BrowserTab, pair: Str = "budget and flood") {
  tab.click("Pitch sheet for {pair}")
}

// Shows a Shortlist of the boat with budget as the boat, the dike, and the boat with budget as the
// leak. Flood is the sea in all three.
pub fn open_with_three_pins() -> BrowserTab {
  tab = open_tab("/")
  tab.click("Open: {boat}")
  tab.click("budget as the boat, and flood as the sea")
  tab.click(pin_on_board)
  tab.press("escape")
  pin_cards(tab, [dike, boat])
  tab
}

pub const her_caption = "We're making real progress."

// The same, with two labels and a caption on the first pin.
pub fn open_with_her_words() -> BrowserTab {
  tab = open_with_three_pins()
  tab.type(pin_field(1, "Label for the boat"), "City budget")
  tab.type(pin_field(1, "Label for the bailer"), "The Mayor")
  tab.type(pin_field(1, "Caption"), her_caption)
  tab
}

// Files.

// Returns the file's text.
pub fn save_to_file(tab: BrowserTab) -> Text {
  show_notebook(tab)
  tab.click("Save to a file")
  tab.downloads().last()?.text() else panic("nothing was downloaded")
}

pub fn load_from_file(tab: BrowserTab, contents: [u8], name: Str = "notebook.json") {
  show_notebook(tab)
  tab.add_file(name, "application/json", contents)
  tab.type(css("input[type=file]"), name)
}

import test_tabs { BrowserTab, css, open_blank_tab, open_tab, wait }
import ./app { titles }
import ./notebook_file { notebook_in_file }
import ./own_links { link }
import ./shortlist_view { open_with_three_pins, press_on_pin }
import ./subject_field { enter }
import ./word_fields { field }

with test_tabs

const tightrope = "Walking a tightrope"
const cards = "A house of cards"
const notebook_tab = css("[role=tab]:last-child")
const unsaved = css(".unsaved")

// The ticket's first case, up to where she saves.
fn open_with_her_work() -> BrowserTab {
  tab = open_with_three_pins()
  tab.type(field(1, "Label for the boat"), "City budget")
  tab.type(field(1, "Label for the bailer"), "The Mayor")
  tab.type(field(1, "Caption"), "Déjà vu 🌊")
  press_on_pin(tab, 2, "Strike out ceiling – the dike")
  tab.click("Sketches")
  tab.click("Drawn lately: {tightrope}")
  wait(1s)
  tab.click("Not today: {cards}")
  enter(tab, "First", "gates")
  tab.click("Keep “gates”")
  link(tab, "gates", "charity")
  enter(tab, "First", "budget")
  tab
}

fn save(tab: BrowserTab) -> Text {
  tab.click(notebook_tab)
  tab.click("Save to a file")
  tab.downloads().last()?.text() else panic("nothing was downloaded")
}

fn scenes(tab: BrowserTab) -> List<Text> {
  tab.click("Sketches")
  titles(tab)
}

test "saving gives her a file with today's date, and changes nothing" {
  tab = open_with_her_work()
  (shown, stored) = (scenes(tab), tab.stored(:unsent, "notebook"))
  expect save(tab).contains(stored else panic("nothing is stored"))
  expect tab.downloads().map(it => it.name) == ["metaphor-notebook-2027-03-01.json"]
  expect scenes(tab) == shown and shown.size == 17 and tab.stored(:unsent, "notebook") == stored
}

test "the file has what the browser couldn't store, and saving it stores nothing" {
  tab = open_tab("/")
  tab.set_storage_full(true)
  tab.click("Strike out flood – rain")
  tab.set_storage_full(false)
  expect notebook_in_file(save(tab))?.struck.size == 1
  expect tab.stored(:unsent, "notebook") is none and tab.count(unsaved) == 1
}

test "the file's name has her own date, right up to her midnight" {
  // The tests' clock starts just after 09:00 UTC, which is 01:00 in Los Angeles.
  tab = open_blank_tab()
  tab.set_time_zone("America/Los_Angeles")
  wait(22h + 30m + 45s)
  tab.visit("/")
  _ = save(tab)

  // The page only looks at the date once a minute, and hasn't yet seen that it's a new day.
  wait(29m + 20s)
  _ = save(tab)
  expect tab.downloads().map(it => it.name)
    == ["metaphor-notebook-2027-03-01.json", "metaphor-notebook-2027-03-02.json"]
}

import test_tabs { BrowserTab, css, open_blank_tab, open_tab, wait }
import ./app { titles }
import ./notebook_file { notebook_in_file }
import ./own_links { link }
import ./shortlist_view { open_with_three_pins, pin_cards, press_on_pin, show_shortlist }
import ./subject_field { enter }
import ./word_fields { field }

with test_tabs

const boat = "Bailing out a leaking boat"
const dike = "The boy with his finger in the dike"
const tightrope = "Walking a tightrope"
const cards = "A house of cards"
const notebook_tab = css("[role=tab]:last-child")
const unsaved = css(".unsaved")
const toast = css("[data-kind]")
const counts = "Loaded 1 struck link, 1 link of your own, 3 pins and 2 scenes set aside."

// The ticket's first case, up to where she saves.
fn open_with_her_work() -> BrowserTab {
  tab = open_with_three_pins()
  tab.type(field(1, "Label for the boat"), "City budget")
  tab.type(field(1, "Label for the bailer"), "The Mayor")
  tab.type(field(1, "Caption"), "Déjà vu 🌊")
  press_on_pin(tab, 2, "Strike out ceiling – the dike")
  tab.click("Sketches")
  tab.click("Drawn lately: {tightrope}")
  wait(1s)
  tab.click("Not today: {cards}")
  enter(tab, "First", "gates")
  tab.click("Keep “gates”")
  link(tab, "gates", "charity")
  enter(tab, "First", "budget")
  tab
}

pub fn save(tab: BrowserTab) -> Text {
  tab.click(notebook_tab)
  tab.click("Save to a file")
  tab.downloads().last()?.text() else panic("nothing was downloaded")
}

fn scenes(tab: BrowserTab) -> List<Text> {
  tab.click("Sketches")
  titles(tab)
}

pub fn load(tab: BrowserTab, contents: [u8], name: Str = "notebook.json") {
  tab.click(notebook_tab)
  tab.add_file(name, "application/json", contents)
  tab.type(css("input[type=file]"), name)
}

// The latest notice of a kind, without the × that dismisses it.
fn notice(tab: BrowserTab, kind: Str = "info") -> Text? {
  tab.texts(css("[data-kind={kind}]")).first().map(text => Text(text.trim_suffix(" ×")))
}

fn pins(tab: BrowserTab) -> List<Text> {
  show_shortlist(tab)
  titles(tab)
}

fn pitch(tab: BrowserTab) -> Text {
  show_shortlist(tab)
  tab.click("Pitch sheet for budget and flood")
  tab.click("Copy as text")
  tab.click("Close")
  tab.copied() else panic("nothing was copied")
}

test "saving gives her a file with today's date, and changes nothing" {
  tab = open_with_her_work()
  (shown, stored) = (scenes(tab), tab.stored(:unsent, "notebook"))
  expect save(tab).contains(stored else panic("nothing is stored"))
  expect tab.downloads().map(it => it.name) == ["metaphor-notebook-2027-03-01.json"]
  expect scenes(tab) == shown and shown.size == 17 and tab.stored(:unsent, "notebook") == stored
}

test "the file has what the browser couldn't store, and saving it stores nothing" {
  tab = open_tab("/")
  tab.set_storage_full(true)
  tab.click("Strike out flood – rain")
  tab.set_storage_full(false)
  expect notebook_in_file(save(tab))?.struck.size == 1
  expect tab.stored(:unsent, "notebook") is none and tab.count(unsaved) == 1
}

test "the file's name has her own date, right up to her midnight" {
  // The tests' clock starts just after 09:00 UTC, which is 01:00 in Los Angeles.
  tab = open_blank_tab()
  tab.set_time_zone("America/Los_Angeles")
  wait(22h + 30m + 45s)
  tab.visit("/")
  _ = save(tab)

  // The page only looks at the date once a minute, and hasn't yet seen that it's a new day.
  wait(29m + 20s)
  _ = save(tab)
  expect tab.downloads().map(it => it.name)
    == ["metaphor-notebook-2027-03-01.json", "metaphor-notebook-2027-03-02.json"]
}

test "a blank browser's two tabs carry on from where she was, and still do after a reload" {
  set_time_limit(120s)
  office = open_with_her_work()
  (file, shown, sheet) = (save(office), scenes(office), pitch(office))
  expect sheet.contains("“City budget”") and sheet.contains("Caption: Déjà vu 🌊")
  expect sheet.contains("2. {dike}")
    and sheet.contains("budget → funding → school → system → the dike")
  (one, other) = (open_tab("/", browser: "laptop"), open_tab("/", browser: "laptop"))
  expect titles(one).size == 20 and titles(other).size == 20
  load(one, file)
  expect notice(one) == counts and titles(other) == shown
  for tab in [one, other, one, other] {
    expect scenes(tab) == shown and pitch(tab) == sheet
    tab.reload()
  }

  enter(one, "First", "pandemic")
  enter(one, "Second", "gates")
  expect scenes(one).size == 6 and one.count(css(".offer button")) == 0
}

test "the same file can be loaded twice, and nothing is doubled" {
  file = save(open_with_her_work())
  tab = open_tab("/", browser: "laptop")
  load(tab, file)
  expect notice(tab) == counts and tab.count(toast) == 1
  tab.click("Dismiss")
  load(tab, file)
  expect notice(tab) == counts and tab.count(toast) == 1
  expect tab.texts(css(".struck del, .own li small")) == ["ceiling – the dike", "charity"]
  expect pins(tab) == [boat, dike, boat] and save(tab) == file
}

test "a scene's days aside count from when she set it aside" {
  set_time_limit(120s)
  office = open_with_her_work()
  file = save(office)
  office.close()
  wait(24h * 10)
  tab = open_tab("/", browser: "laptop")
  load(tab, file)
  expect notice(tab) == counts.replace("2 scenes", "1 scene")
  expect tab.texts(css(".resting li :is(span, small)"))
    == [tightrope, "Marked drawn Mar 1, back in 20 days"]
  expect scenes(tab).size == 18 and titles(tab).has(cards)
  tab.close()
  for (days, count) in [(19, 18), (1, 19)] {
    wait(24h * days)
    later = open_tab("/", browser: "laptop")
    expect titles(later).size == count
    later.close()
  }
}

test "a file that isn't a whole notebook is refused, and changes nothing" {
  set_time_limit(120s)
  office = open_with_her_work()
  file = save(office)
  others: List<(Text, List<u8>)> = [
    ("empty.json", []),
    ("picture.png", [0x89, 'P', 'N', 'G', 13, 10, 26, 10]),
    ("braces.json", `{}`.bytes),
    ("holiday.json", `{"name":"holiday"}`.bytes),
    ("half.json", file.bytes[..file.size / 2]),
  ]
  laptop = open_tab("/", browser: "laptop")
  for tab in [office, laptop] {
    stored = tab.stored(:unsent, "notebook")
    for (name, contents) in others {
      load(tab, contents, name: name)
      expect notice(tab, kind: "error")
        == "“{name}” isn't a notebook from this page, or can't be read whole, so nothing has changed."
      expect tab.stored(:unsent, "notebook") == stored
    }
  }

  expect save(office) == file and scenes(laptop).size == 20 and pins(laptop).is_empty()
  load(laptop, file)
  expect notice(laptop) == counts
  expect scenes(laptop) == scenes(office) and pitch(laptop) == pitch(office)
}

test "a load that can't be stored holds in its tab, and can be saved to another file" {
  set_time_limit(120s)
  can = "Fighting a fire with a watering can"
  full = open_tab("/", browser: "full")
  full.set_storage_full(true)
  load(full, save(open_with_her_work()))
  expect notice(full, kind: "warning")
    == "{counts} This couldn't be saved, and may be lost when you leave."
  expect scenes(full).size == 17 and pins(full).size == 3 and full.count(unsaved) == 1
  enter(full, "First", "pandemic")
  enter(full, "Second", "gates")
  pin_cards(full, [can])
  tab = open_tab("/", browser: "laptop")
  load(tab, save(full))
  expect pins(tab) == [can, boat, dike, boat]
  expect tab.texts(css(".pair h2")) == ["pandemic and gates", "budget and flood"]
}

test "a blank notebook's file is accepted, and takes nothing away" {
  file = save(open_tab("/"))
  tab = open_tab("/", browser: "laptop")
  load(tab, file)
  expect notice(tab) == "Loaded the file, but there's nothing in it." and scenes(tab).size == 20
  office = open_with_her_work()
  before = save(office)
  load(office, file)
  expect save(office) == before
}

test "a load keeps what she has done here, and its notice counts only the file" {
  set_time_limit(120s)
  file = save(open_with_her_work())
  tab = open_tab("/?linking=true", browser: "laptop")
  link(tab, "budget", "census")
  tab.click("Strike out flood – rain")
  tab.click("Not today: {tightrope}")
  pin_cards(tab, ["All the eggs in one basket", dike])
  tab.type(field(2, "Caption"), "Hold on")
  expect tab.is_visible("Undo")
  load(tab, file)
  expect notice(tab) == counts and tab.count(toast) == 1 and not tab.is_visible("Undo")
  expect tab.texts(css(".struck del")) == ["ceiling – the dike", "flood – rain"]
  expect tab.texts(css(".own li small")) == ["census", "charity"]
  expect tab.is_visible("Marked drawn Mar 1, back in 30 days")
  expect pins(tab) == [boat, dike, boat, "All the eggs in one basket"]
  expect tab.value(field(2, "Caption")) == "Hold on"
}

test "an older file doesn't write over her newer words, and she's told so" {
  tab = open_with_her_work()
  file = save(tab)
  show_shortlist(tab)
  tab.type(field(1, "Caption"), "Second thoughts")
  load(tab, file)
  expect notice(tab)
    == "{counts} Where the file words a pin differently, the words that were here have been kept."
  expect pitch(tab).contains("Caption: Second thoughts")
}

test "a caption that's only a space is blank to a load, here or in the file" {
  set_time_limit(120s)
  only_counts = "Loaded 0 struck links, 0 links of your own, 1 pin and 0 scenes set aside."
  tab = open_tab("/")
  pin_cards(tab, [boat])
  tab.type(field(1, "Caption"), "First draft")
  first = save(tab)
  show_shortlist(tab)
  tab.type(field(1, "Caption"), " ")
  second = save(tab)
  for file in [first, second] {
    load(tab, file)
    expect notice(tab) == only_counts
    tab.click("Dismiss")
    show_shortlist(tab)
    expect tab.value(field(1, "Caption")) == "First draft"
  }

  tab.type(field(1, "Caption"), "Second draft")
  load(tab, first)
  expect notice(tab)
    == "{only_counts} Where the file words a pin differently, the words that were here have been kept."
  show_shortlist(tab)
  expect tab.value(field(1, "Caption")) == "Second draft"
}

test "a load that couldn't be stored is merged with what another tab saves" {
  file = save(open_with_her_work())
  (one, other) = (open_tab("/", browser: "laptop"), open_tab("/", browser: "laptop"))
  one.set_storage_full(true)
  load(one, file)
  one.set_storage_full(false)
  other.click("Strike out flood – rain")
  expect one.texts(css(".struck del")) == ["ceiling – the dike", "flood – rain"]
  expect one.count(unsaved) == 0 and pins(other) == [boat, dike, boat]
}

test "a load leaves her subjects and Chains, even if the file has a subject that's spelled alike" {
  office = open_tab("/?first=bus+lane&second=gates&second_typed=gates")
  link(office, "bus lane", "road")
  link(office, "gates", "charity")
  (subjects, first, second) = each(
    ("first=bus+lanes&second=gates", "bus lanes", "gate"),
    ("first=bus+lane&second=bus-lane", "bus lane", "bus-lane"),
  )
  tabs = List.filled_by(2, _ => open_tab("/?{subjects}&reach=wild", browser: "laptop"))
  load(tabs[0], save(office))
  for tab in tabs + tabs {
    expect tab.value("First subject") == first and tab.value("Second subject") == second
    tab.click("Sketches")
    expect tab.value("Chains") == "wild" and tab.texts(css(".badge")) == ["2"]
    tab.reload()
  }
}

// The order of her links settles which of two equally good chains is shown.
test "her links keep their order, even from a subject that JavaScript would sort as a number" {
  office = open_tab("/?first=zeppelin&second=1984")
  for subject in ["zeppelin", "1984"] {
    for word in ["wind", "ship"] { link(office, subject, word) }
  }

  tab = open_tab("/", browser: "laptop")
  load(tab, save(office))
  expect tab.texts(css(".own li :is(span, small)"))
    == ["zeppelin", "wind, ship", "1984", "wind, ship"]
}

test "after random use, her file is accepted, and a blank browser has just what she had" {
  set_time_limit(5m)
  office = open_with_her_work()
  office.visit("/?reach=close&linking=true&tab={each("sketches", "shortlist")}")
  office.run_random_steps(60)
  office.visit("/")
  file = save(office)
  tab = open_tab("/", browser: "laptop")
  load(tab, file)
  expect save(tab) == file and scenes(tab) == scenes(office)
}

test "the notice counts each of her links, and not their subjects" {
  tab = open_tab("/?first=zeppelin")
  for word in ["wind", "ship"] { link(tab, "zeppelin", word) }
  load(tab, save(tab))
  expect notice(tab) == "Loaded 0 struck links, 2 links of your own, 0 pins and 0 scenes set aside."
}

test "both buttons are reached by the keyboard, and fit a phone" {
  tab = open_tab("/?tab=notebook")
  tab.resize(320, 640)
  tab.focus("Save to a file")
  tab.press("enter")
  tab.press("tab")
  expect tab.downloads().size == 1 and tab.is_focused("Load a file")
  load(tab, "", name: "w".repeat(200))
  expect not tab.overflows_horizontally(css("html"))
  for box in tab.bounding_boxes(css(".files button, [data-kind]")) {
    expect box.x >= 0.0 and box.x + box.width <= 320.0
  }
}

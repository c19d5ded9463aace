import test_tabs { BrowserTab, css, open_blank_tab, open_tab, wait }
import ./notebook_file { notebook_in_file }
import ./page_helpers {
  add_link, boat, dike, eggs, enter_subject, house_of_cards, load_from_file, notice, notice_of,
  open_pitch, open_with_three_pins, pin_cards, pin_field, press_on_pin, save_to_file,
  show_shortlist, tightrope, titles, unsaved_warning, watering_can,
}

with test_tabs

const counts = "Loaded 1 struck link, 1 link of your own, 3 pins and 2 scenes set aside."

// She has some of everything that a file holds, and `counts` is the notice for loading it.
fn open_with_her_work() -> BrowserTab {
  tab = open_with_three_pins()
  tab.type(pin_field(1, "Label for the boat"), "City budget")
  tab.type(pin_field(1, "Label for the bailer"), "The Mayor")
  tab.type(pin_field(1, "Caption"), "Déjà vu 🌊")
  press_on_pin(tab, 2, "Strike out ceiling – the dike")
  tab.click("Sketches")
  tab.click("Drawn lately: {tightrope}")
  wait(1s)
  tab.click("Not today: {house_of_cards}")
  enter_subject(tab, "First", "gates")
  tab.click("Keep “gates”")
  add_link(tab, "gates", "charity")
  enter_subject(tab, "First", "budget")
  tab
}

fn found_titles(tab: BrowserTab) -> List<Text> {
  tab.click("Sketches")
  titles(tab)
}

// The latest notice of a kind, without the × that dismisses it.
fn notice_text(tab: BrowserTab, kind: Str = "info") -> Text? {
  tab.texts(notice_of(kind)).first().map(text => Text(text.trim_suffix(" ×")))
}

fn shortlist_titles(tab: BrowserTab) -> List<Text> {
  show_shortlist(tab)
  titles(tab)
}

fn copied_pitch(tab: BrowserTab) -> Text {
  show_shortlist(tab)
  open_pitch(tab)
  tab.click("Copy as text")
  tab.click("Close")
  tab.copied() else panic("nothing was copied")
}

test "saving gives her a file with today's date, and changes nothing" {
  tab = open_with_her_work()
  (shown, stored) = (found_titles(tab), tab.stored(:unsent, "notebook"))
  expect save_to_file(tab).contains(stored else panic("nothing is stored"))
  expect tab.downloads().map(it => it.name) == ["metaphor-notebook-2027-03-01.json"]
  expect found_titles(tab) == shown
    and shown.size == 17
    and tab.stored(:unsent, "notebook") == stored
}

test "the file has what the browser couldn't store, and saving it stores nothing" {
  tab = open_tab("/")
  tab.set_storage_full(true)
  tab.click("Strike out flood – rain")
  tab.set_storage_full(false)
  expect notebook_in_file(save_to_file(tab))?.struck.size == 1
  expect tab.stored(:unsent, "notebook") is none and tab.count(unsaved_warning) == 1
}

test "the file's name has her own date, right up to her midnight" {
  // The tests' clock starts just after 09:00 UTC, which is 01:00 in Los Angeles.
  tab = open_blank_tab()
  tab.set_time_zone("America/Los_Angeles")
  wait(22h + 30m + 45s)
  tab.visit("/")
  _ = save_to_file(tab)

  // The page only looks at the date once a minute, and hasn't yet seen that it's a new day.
  wait(29m + 20s)
  _ = save_to_file(tab)
  expect tab.downloads().map(it => it.name)
    == ["metaphor-notebook-2027-03-01.json", "metaphor-notebook-2027-03-02.json"]
}

test "a blank browser's two tabs carry on from where she was, and still do after a reload" {
  set_time_limit(120s)
  office = open_with_her_work()
  (file, shown, sheet) = (save_to_file(office), found_titles(office), copied_pitch(office))
  expect sheet.contains("“City budget”") and sheet.contains("Caption: Déjà vu 🌊")
  expect sheet.contains("2. {dike}")
    and sheet.contains("budget → funding → school → system → the dike")
  (one, other) = (open_tab("/", browser: "laptop"), open_tab("/", browser: "laptop"))
  expect titles(one).size == 20 and titles(other).size == 20
  load_from_file(one, file)
  expect notice_text(one) == counts and titles(other) == shown
  for tab in [one, other, one, other] {
    expect found_titles(tab) == shown and copied_pitch(tab) == sheet
    tab.reload()
  }

  enter_subject(one, "First", "pandemic")
  enter_subject(one, "Second", "gates")
  expect found_titles(one).size == 6 and one.count(css(".offer button")) == 0
}

test "the same file can be loaded twice, and nothing is doubled" {
  file = save_to_file(open_with_her_work())
  tab = open_tab("/", browser: "laptop")
  load_from_file(tab, file)
  expect notice_text(tab) == counts and tab.count(notice) == 1
  tab.click("Dismiss")
  load_from_file(tab, file)
  expect notice_text(tab) == counts and tab.count(notice) == 1
  expect tab.texts(css(".struck del, .own li small")) == ["ceiling – the dike", "charity"]
  expect shortlist_titles(tab) == [boat, dike, boat] and save_to_file(tab) == file
}

test "a scene's days aside count from when she set it aside" {
  set_time_limit(120s)
  office = open_with_her_work()
  file = save_to_file(office)
  office.close()
  wait(24h * 10)
  tab = open_tab("/", browser: "laptop")
  load_from_file(tab, file)
  expect notice_text(tab) == counts.replace("2 scenes", "1 scene")
  expect tab.texts(css(".resting li :is(span, small)"))
    == [tightrope, "Marked drawn Mar 1, back in 20 days"]
  expect found_titles(tab).size == 18 and titles(tab).has(house_of_cards)
  tab.close()
  for (days, count) in [(19, 18), (1, 19)] {
    wait(24h * days)
    later = open_tab("/", browser: "laptop")
    expect titles(later).size == count
    later.close()
  }
}

test "a file that isn't a whole notebook is refused, and changes nothing" {
  set_time_limit(120s)
  office = open_with_her_work()
  file = save_to_file(office)
  others: List<(Text, List<u8>)> = [
    ("empty.json", []),
    ("picture.png", [0x89, 'P', 'N', 'G', 13, 10, 26, 10]),
    ("braces.json", `{}`.bytes),
    ("holiday.json", `{"name":"holiday"}`.bytes),
    ("half.json", file.bytes[..file.size / 2]),
  ]
  laptop = open_tab("/", browser: "laptop")
  for tab in [office, laptop] {
    stored = tab.stored(:unsent, "notebook")
    for (name, contents) in others {
      load_from_file(tab, contents, name: name)
      expect notice_text(tab, kind: "error")
        == "“{name}” isn't a notebook from this page, or can't be read whole, so nothing has changed."
      expect tab.stored(:unsent, "notebook") == stored
    }
  }

  expect save_to_file(office) == file
    and found_titles(laptop).size == 20
    and shortlist_titles(laptop).is_empty()
  load_from_file(laptop, file)
  expect notice_text(laptop) == counts
  expect found_titles(laptop) == found_titles(office)
    and copied_pitch(laptop) == copied_pitch(office)
}

test "a load that can't be stored holds in its tab, and can be saved to another file" {
  set_time_limit(120s)
  full = open_tab("/", browser: "full")
  full.set_storage_full(true)
  load_from_file(full, save_to_file(open_with_her_work()))
  expect notice_text(full, kind: "warning")
    == "{counts} This couldn't be saved, and may be lost when you leave."
  expect found_titles(full).size == 17
    and shortlist_titles(full).size == 3
    and full.count(unsaved_warning) == 1
  enter_subject(full, "First", "pandemic")
  enter_subject(full, "Second", "gates")
  pin_cards(full, [watering_can])
  tab = open_tab("/", browser: "laptop")
  load_from_file(tab, save_to_file(full))
  expect shortlist_titles(tab) == [watering_can, boat, dike, boat]
  expect tab.texts(css(".pair h2")) == ["pandemic and gates", "budget and flood"]
}

test "a blank notebook's file is accepted, and takes nothing away" {
  file = save_to_file(open_tab("/"))
  tab = open_tab("/", browser: "laptop")
  load_from_file(tab, file)
  expect notice_text(tab) == "Loaded the file, but there's nothing in it."
    and found_titles(tab).size == 20
  office = open_with_her_work()
  before = save_to_file(office)
  load_from_file(office, file)
  expect save_to_file(office) == before
}

test "a load keeps what she has done here, and its notice counts only the file" {
  set_time_limit(120s)
  file = save_to_file(open_with_her_work())
  tab = open_tab("/?linking=true", browser: "laptop")
  add_link(tab, "budget", "census")
  tab.click("Strike out flood – rain")
  tab.click("Not today: {tightrope}")
  pin_cards(tab, [eggs, dike])
  tab.type(pin_field(2, "Caption"), "Hold on")
  expect tab.is_visible("Undo")
  load_from_file(tab, file)
  expect notice_text(tab) == counts and tab.count(notice) == 1 and not tab.is_visible("Undo")
  expect tab.texts(css(".struck del")) == ["ceiling – the dike", "flood – rain"]
  expect tab.texts(css(".own li small")) == ["census", "charity"]
  expect tab.is_visible("Marked drawn Mar 1, back in 30 days")
  expect shortlist_titles(tab) == [boat, dike, boat, eggs]
  expect tab.value(pin_field(2, "Caption")) == "Hold on"
}

test "an older file doesn't write over her newer words, and she's told so" {
  tab = open_with_her_work()
  file = save_to_file(tab)
  show_shortlist(tab)
  tab.type(pin_field(1, "Caption"), "Second thoughts")
  load_from_file(tab, file)
  expect notice_text(tab)
    == "{counts} Where the file words a pin differently, the words that were here have been kept."
  expect copied_pitch(tab).contains("Caption: Second thoughts")
}

test "a caption that's only a space is blank to a load, here or in the file" {
  set_time_limit(120s)
  only_counts = "Loaded 0 struck links, 0 links of your own, 1 pin and 0 scenes set aside."
  tab = open_tab("/")
  pin_cards(tab, [boat])
  tab.type(pin_field(1, "Caption"), "First draft")
  first = save_to_file(tab)
  show_shortlist(tab)
  tab.type(pin_field(1, "Caption"), " ")
  second = save_to_file(tab)
  for file in [first, second] {
    load_from_file(tab, file)
    expect notice_text(tab) == only_counts
    tab.click("Dismiss")
    show_shortlist(tab)
    expect tab.value(pin_field(1, "Caption")) == "First draft"
  }

  tab.type(pin_field(1, "Caption"), "Second draft")
  load_from_file(tab, first)
  expect notice_text(tab)
    == "{only_counts} Where the file words a pin differently, the words that were here have been kept."
  show_shortlist(tab)
  expect tab.value(pin_field(1, "Caption")) == "Second draft"
}

test "a load that couldn't be stored is merged with what another tab saves" {
  file = save_to_file(open_with_her_work())
  (one, other) = (open_tab("/", browser: "laptop"), open_tab("/", browser: "laptop"))
  one.set_storage_full(true)
  load_from_file(one, file)
  one.set_storage_full(false)
  other.click("Strike out flood – rain")
  expect one.texts(css(".struck del")) == ["ceiling – the dike", "flood – rain"]
  expect one.count(unsaved_warning) == 0 and shortlist_titles(other) == [boat, dike, boat]
}

test "a load leaves her subjects and Chains, even if the file has a subject that's spelled alike" {
  office = open_tab("/?first=bus+lane&second=gates&second_typed=gates")
  add_link(office, "bus lane", "road")
  add_link(office, "gates", "charity")
  (subjects, first, second) = each(
    ("first=bus+lanes&second=gates", "bus lanes", "gate"),
    ("first=bus+lane&second=bus-lane", "bus lane", "bus-lane"),
  )
  tabs = List.filled_by(2, _ => open_tab("/?{subjects}&reach=wild", browser: "laptop"))
  load_from_file(tabs[0], save_to_file(office))
  for tab in tabs + tabs {
    expect tab.value("First subject") == first and tab.value("Second subject") == second
    tab.click("Sketches")
    expect tab.value("Chains") == "wild" and tab.texts(css(".badge")) == ["2"]
    tab.reload()
  }
}

// The order of her links settles which of two equally good chains is shown.
test "her links keep their order, even from a subject that JavaScript would sort as a number" {
  office = open_tab("/?first=zeppelin&second=1984")
  for subject in ["zeppelin", "1984"] {
    for word in ["wind", "ship"] { add_link(office, subject, word) }
  }

  tab = open_tab("/", browser: "laptop")
  load_from_file(tab, save_to_file(office))
  expect tab.texts(css(".own li :is(span, small)"))
    == ["zeppelin", "wind, ship", "1984", "wind, ship"]
}

test "after random use, her file is accepted, and a blank browser has just what she had" {
  set_time_limit(5m)
  office = open_with_her_work()
  office.visit("/?reach=close&linking=true&tab={each("sketches", "shortlist")}")
  office.run_random_steps(60)
  office.visit("/")
  file = save_to_file(office)
  tab = open_tab("/", browser: "laptop")
  load_from_file(tab, file)
  expect save_to_file(tab) == file and found_titles(tab) == found_titles(office)
}

test "the notice counts each of her links, and not their subjects" {
  tab = open_tab("/?first=zeppelin")
  for word in ["wind", "ship"] { add_link(tab, "zeppelin", word) }
  load_from_file(tab, save_to_file(tab))
  expect notice_text(tab)
    == "Loaded 0 struck links, 2 links of your own, 0 pins and 0 scenes set aside."
}

test "both buttons are reached by the keyboard, and fit a phone" {
  tab = open_tab("/?tab=notebook")
  tab.resize(320, 640)
  tab.focus("Save to a file")
  tab.press("enter")
  tab.press("tab")
  expect tab.downloads().size == 1 and tab.is_focused("Load a file")
  load_from_file(tab, "", name: "w".repeat(200))
  expect not tab.overflows_horizontally(css("html"))
  for box in tab.bounding_boxes(css(".files button")) + tab.bounding_boxes(notice) {
    expect box.x >= 0.0 and box.x + box.width <= 320.0
  }
}

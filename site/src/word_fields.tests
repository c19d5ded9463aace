import random
import test_tabs { BoundingBox, BrowserTab, css, open_tab, wait }
import ./page_helpers {
  boat, chain_on_pin, dike, her_caption, house_of_cards, on_pin, open_with_her_words,
  open_with_three_pins, pin_cards, pin_field, press_on_pin, show_shortlist, standings, tightrope,
  titles, unsaved_warning,
}

with test_tabs

const her_labels: List<Text> = ["City budget", "flood", "The Mayor"]

fn labels(tab: BrowserTab, number: Int) -> List<Text> { tab.texts(on_pin(number, ".label text")) }

fn expect_her_words(tab: BrowserTab) {
  expect labels(tab, 1) == her_labels and tab.texts(on_pin(1, "figcaption")) == [her_caption]
}

test "her words go on that pin alone, and a subject's blank label goes back to the subject" {
  tab = open_with_her_words()
  for _ in 0..2 {
    expect_her_words(tab)
    expect chain_on_pin(tab, 1, "first") == ["budget", "afloat", "the boat"]
    expect labels(tab, 3) == ["budget", "flood"] and tab.count(css("figcaption")) == 1
    tab.reload()
  }

  tab.click("Sketches")
  expect tab.texts(css(".metaphor:first-child .label text")) == ["budget", "flood"]
  expect not tab.is_visible(her_caption)
  show_shortlist(tab)
  blank = each("", " \u{a0} ")
  tab.type(pin_field(1, "Label for the boat"), blank)
  expect labels(tab, 1) == ["budget", "flood", "The Mayor"]
  tab.type(pin_field(1, "Label for the bailer"), blank)
  expect labels(tab, 1) == ["budget", "flood"]
}

test "a label takes 30 characters and a caption 140, just as she types them" {
  tab = open_with_three_pins()
  typed = " <b>McÉ  & co</b> "
  tab.type(pin_field(1, "Label for the sea"), typed)
  tab.paste(pin_field(1, "Label for the leak"), "🌊".repeat(31))
  tab.type(pin_field(1, "Label for the boat"), "0123456789".repeat(4))
  tab.paste(pin_field(1, "Caption"), "0123456789".repeat(15))
  for _ in 0..2 {
    expect tab.value(pin_field(1, "Label for the sea")) == typed
    expect tab.value(pin_field(1, "Label for the leak")) == "🌊".repeat(30)
    expect tab.value(pin_field(1, "Label for the boat")) == "0123456789".repeat(3)
    expect tab.value(pin_field(1, "Caption")) == "0123456789".repeat(14)
    tab.reload()
  }
}

const leak = pin_field(1, "Label for the leak")
const caption = pin_field(1, "Caption")
const full_label = "The Department of Public Works"

fn open_with_words(target: Str, text: Str) -> BrowserTab {
  tab = open_tab("/")
  pin_cards(tab, [boat])
  tab.paste(target, text)
  tab
}

// Selects `count` characters, after the first `skipped`, in the field that has the focus.
fn select(tab: BrowserTab, skipped: Int, count: Int = 0) {
  tab.press("home")
  for _ in 0..skipped { tab.press("right") }
  for _ in 0..count { tab.press("shift+right") }
}

fn expect_saved(tab: BrowserTab, target: Str, text: Str) {
  expect tab.value(target) == text
  tab.reload()
  expect tab.value(target) == text
}

test "a paste that doesn't fit loses its end, and none of her words" {
  set_time_limit(120s)
  (text, skipped, count, pasted, expected) = each(
    (
      "The Secretary for Transport",
      27,
      0,
      " and the Ministry of Transport",
      "The Secretary for Transport an",
    ),
    ("Taxes", 0, 5, "The Department for Work and Pensions", "The Department for Work and Pe"),
    ("The Mayor", 4, 0, "Right Honourable Deputy Lord ", "The Right Honourable DepuMayor"),
  )
  tab = open_with_words(leak, text)
  select(tab, skipped, count: count)
  tab.paste(leak, pasted)
  expect_saved(tab, leak, expected)
}

test "a caption is cut in the same way" {
  set_time_limit(120s)
  tab = open_with_words(caption, "{"a".repeat(130)}end")
  tab.paste(caption, "0123456789end")
  expect_saved(tab, caption, "{"a".repeat(130)}end0123456")
}

test "a key that a full field has no room for changes nothing" {
  set_time_limit(120s)
  tab = open_with_words(leak, full_label)
  for skipped in [0, 15, 30] {
    select(tab, skipped)
    tab.press("x")
    expect tab.value(leak) == full_label
  }

  expect_saved(tab, leak, full_label)
}

test "the browser's own Undo still works after keys that there was no room for" {
  set_time_limit(120s)
  tab = open_with_words(leak, full_label)
  tab.press("backspace")
  for key in ["x", "y", "ctrl+z"] { tab.press(key) }
  expect_saved(tab, leak, full_label)
}

test "an edit that fits is kept whole, even in a full field" {
  set_time_limit(120s)
  tab = open_with_words(leak, full_label)
  select(tab, 18, count: 6)
  tab.paste(leak, "🌊".repeat(6))
  expect_saved(tab, leak, "The Department of 🌊🌊🌊🌊🌊🌊 Works")
  tab.type(leak, full_label)
  tab.press("ctrl+a")
  tab.paste(leak, "Déjà vu 🌊 all over again, Sam!")
  expect_saved(tab, leak, "Déjà vu 🌊 all over again, Sam!")
  tab.focus(leak)
  select(tab, 29, count: 1)
  tab.press("?")
  expect_saved(tab, leak, "Déjà vu 🌊 all over again, Sam?")
}

// There are few characters, so that new text often looks like the old. They differ in how many
// bytes and how many of the browser's units they take.
fn drawn_text(edit rng: random.Rng, size: Int) -> List<Char> {
  List.filled_by(size, _ => ['a', 'a', 'b', ' ', 'é', '🌊'][rng.below(6)])
}

fn text_of(chars: [Char]) -> Text { chars.map(char => "{char}").join("") }

test "any edit keeps what she hadn't selected, and adds as much of its start as there's room for" {
  set_time_limit(120s)
  (target, limit, seed) = each((leak, 30, 1), (leak, 30, 2), (leak, 30, 3), (caption, 140, 4))
  var rng = random.new(seed), held = drawn_text(edit rng, limit - 2)
  tab = open_with_words(target, text_of(held))
  var from = held.size
  for _ in 0..12 {
    // Sometimes she goes on from where the last edit should have left the caret.
    var to = from
    if rng.below(3) > 0 {
      from = rng.below(held.size + 1)
      to = min(held.size, from + [0, 0, 1, 5, 30][rng.below(5)])
      select(tab, from, count: to - from)
    }

    is_typed = rng.below(3) == 0
    added = if is_typed { List.filled(1, 'a') } else { drawn_text(edit rng, 1 + rng.below(9)) }
    if is_typed { tab.press("a") } else { tab.paste(target, text_of(added)) }
    room = limit - (held.size - (to - from))
    held = held[..from] + added.first_items(room) + held[to..]
    from += min(room, added.size)
    expect tab.value(target) == text_of(held)
  }

  expect_saved(tab, target, text_of(held))
}

test "Drawn lately holds every pin of the scene for thirty days, and they keep her words" {
  tab = open_with_her_words()
  press_on_pin(tab, 1, "Drawn lately")
  expect standings(tab) == ["On hold", "Rough 1", "On hold"] and tab.count(css(".chain")) == 2
  expect tab.texts(on_pin(1, ".hold")) == ["Marked drawn Mar 1, back in 30 days."]
  expect_her_words(tab)
  tab.close()
  wait(24h * 29)
  later = open_tab("/?tab=shortlist")
  expect later.texts(css(".hold")) == List.filled(2, Text("Marked drawn Mar 1, back tomorrow."))
  later.close()
  wait(24h)
  back = open_tab("/?tab=shortlist")
  expect standings(back) == ["Rough 1", "Rough 2", "Rough 3"] and titles(back) == [boat, dike, boat]
  expect_her_words(back)
}

test "one Undo brings back a pair's pins and words, and no pin is lost to a failed save" {
  tab = open_with_her_words()
  tab.click("Unpin all for budget and flood")
  expect titles(tab).is_empty() and tab.has_text(css(".shortlist"), "Press Pin on a card")
  tab.click("Undo")
  expect titles(tab) == [boat, dike, boat]
  expect_her_words(tab)

  tab.set_storage_full(true)
  pin_cards(tab, [tightrope])
  expect tab.has_text(unsaved_warning, "couldn't save your notebook")
  tab.set_storage_full(false)
  other = open_tab("/")
  pin_cards(other, [house_of_cards])
  for _ in 0..2 {
    for window in [tab, other] {
      expect titles(window) == [boat, dike, boat, tightrope, house_of_cards]
      expect window.count(unsaved_warning) == 0
      expect_her_words(window)
      window.reload()
    }
  }
}

test "words that couldn't be saved outlast another tab's words on the same pin" {
  tab = open_with_three_pins()
  tab.set_storage_full(true)
  tab.type(pin_field(1, "Label for the boat"), "City budget")
  tab.type(pin_field(1, "Caption"), her_caption)
  tab.set_storage_full(false)
  other = open_tab("/?tab=shortlist")
  other.type(pin_field(1, "Label for the bailer"), "The Mayor")
  expect_her_words(tab)
  other.reload()
  expect_her_words(other)
}

fn is_inside(box: BoundingBox, frame: BoundingBox) -> Bool {
  frame.x <= box.x
    and box.x + box.width <= frame.x + frame.width
    and frame.y <= box.y
    and box.y + box.height <= frame.y + frame.height
}

test "on a phone, the longest labels stay in their boxes and the frame, and cover no other" {
  set_time_limit(120s)
  tab = open_with_three_pins()
  tab.resize(360, 740)
  expect not tab.overflows_horizontally(css("[role=tablist]"))
  for text in ["W".repeat(30), "🌊".repeat(30), "The Department of Public Works", "i"] {
    for part in ["boat", "sea", "bailer", "leak"] {
      tab.type(pin_field(1, "Label for the {part}"), "")
      tab.paste(pin_field(1, "Label for the {part}"), text)
    }

    frame = tab.bounding_box(on_pin(1, ".sketch"))
    boxes = tab.bounding_boxes(on_pin(1, ".label rect"))
    lines = tab.bounding_boxes(on_pin(1, ".label text"))
    expect boxes.size == 4 and not tab.overflows_horizontally(css("html"))
    for box in boxes {
      expect is_inside(box, frame) and boxes.count(it => it.overlaps(box)) == 1
    }

    for line in lines { expect boxes.any(box => is_inside(line, box)) }
  }
}

test "each label points to its own part" {
  tab = open_with_her_words()
  tab.type(pin_field(1, "Label for the leak"), "Pensions")
  expect labels(tab, 1) == ["City budget", "flood", "The Mayor", "Pensions"]

  // These run from the labels to the points of the boat, the sea, the bailer and the leak.
  expect ["first", "second", "other:nth-last-child(2)", "other:last-child"].map(
    it => tab.attribute(on_pin(1, ".label.{it} path"), "d") else ""
  )
    == [
      "M82 -20Q82 60 222 140",
      "M238 -20Q238 79 288 178",
      "M238 221Q238 164 160 108",
      "M82 221Q82 160 100 100",
    ]
}

test "random use of the Shortlist never breaks the page" {
  set_time_limit(5m)
  open_with_her_words().run_random_steps(80)
}

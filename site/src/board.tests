import random
import test_tabs { BoundingBox, BrowserTab, css, open_tab, wait }
import ./page_helpers { boat, dike, notice, paper_sizes, pin_on_board, tightrope, titles }

with test_tabs

fn stops(tab: BrowserTab) -> List<Text> { tab.texts(css(".board .stop")) }

fn strike(tab: BrowserTab, link: Str) { tab.click(css(".board [aria-label='Strike out {link}']")) }

test "another casting changes the chains, the sketch and the notes" {
  set_time_limit(120s)
  tab = open_tab("/")
  tab.click("Open: {boat}")
  expect tab.texts(css(".board legend")) == ["9 ways to cast it"]
  expect stops(tab) == ["budget", "deficit", "the leak", "flood", "the sea"]
  tab.click("budget as the boat, and flood as the bailer")
  expect stops(tab) == ["budget", "afloat", "the boat", "flood", "rescue", "the bailer"]
  expect tab.attribute(css(".board .drawing .second"), "data-part") == "bailer"
  tab.click("Copy notes")
  expect tab.copied() == """
    Bailing out a leaking boat: budget as the boat, and flood as the bailer.
    budget → afloat → the boat
    flood → rescue → the bailer
    """
}

test "she's told when the notes are copied" {
  set_time_limit(120s)
  tab = open_tab("/")
  tab.click("Open: {boat}")
  tab.click("Copy notes")
  expect tab.is_visible("The notes are copied.")
}

test "a chosen casting doesn't outlive the links that supported it" {
  set_time_limit(120s)
  tab = open_tab("/?reach=close")
  tab.click("Open: {boat}")
  tab.click("budget as the boat, and flood as the bailer")
  strike(tab, "flood – rescue")
  expect stops(tab) == ["budget", "deficit", "the leak", "flood", "the sea"]
  expect tab.is_checked("budget as the leak, and flood as the sea")
}

test "the board closes when its scene is ruled out, and stays closed when that comes back" {
  set_time_limit(120s)
  tab = open_tab("/?reach=close")
  tab.click("Open: {dike}")
  expect tab.count(css(".board")) == 1
  strike(tab, "ceiling – the dike")
  expect tab.count(css(".board")) == 0 and not titles(tab).has(dike)
  tab.click("Undo")
  expect tab.count(css(".board")) == 0 and titles(tab).has(dike)
}

test "every casting is listed with its length, and the card counts them" {
  set_time_limit(120s)
  tab = open_tab("/")
  expect tab.texts(css(".open")).first_items(5)
    == ["Open · 9 ways", "Open · 2 ways", "Open · 3 ways", "Open · 6 ways", "Open"]
  tab.click("Open: {tightrope}")
  expect tab.texts(css(".board .parts")) == ["rope and drop", "walker and drop", "walker and rope"]
  expect tab.texts(css(".board label small"))
    == ["4 links, 1 very general", "4 links, 1 very general", "5 links"]
}

test "a scene that's marked as drawn on the board rests for thirty days" {
  set_time_limit(120s)
  tab = open_tab("/")
  tab.click("Open: {dike}")
  tab.click(css(".board [aria-label='Drawn lately: {dike}']"))
  expect tab.count(css(".board")) == 0 and not titles(tab).has(dike)
  expect tab.is_visible("“{dike}” is set aside for 30 days.")
}

// The window stands for the part of a Letter sheet that's inside its margins.
test "the rough is printed on one sheet, with no blank ones after it" {
  set_time_limit(120s)
  tab = open_tab("/")
  tab.click("Open: {boat}")
  tab.resize(739, 979)
  tab.set_printing(true)
  expect tab.bounding_box(css("html")).height <= 979.0
}

test "any rough fits one sheet either way up, and the page is printed again once it's closed" {
  set_time_limit(120s)

  // Doping's chains here have four links.
  tab = open_tab("/?first=doping&second=budget&reach=wild&tab={each("sketches", "map")}")
  for scene in [boat, "The tip of the iceberg"] {
    tab.click("Open: {scene}")
    tab.set_printing(true)
    for (width, height) in paper_sizes {
      tab.resize(width, height)
      expect tab.is_visible(css(".board .sketch")) and tab.count(css(".board .chain")) == 2
      top = tab.bounding_box(css("html")).y
      for box in tab.bounding_boxes(css("html, .board, .board .sketch, .board .chain")) {
        expect box.x >= 0.0 and box.x + box.width <= F64(width)
        expect box.y >= top and box.y + box.height - top <= F64(height)
      }
    }

    tab.press("escape")
    expect tab.is_visible(css(".tally"))
    tab.set_printing(false)
  }
}

test "a printed rough has no crosses, and on the screen each link still has its own" {
  set_time_limit(120s)
  crosses = css(".board .strike svg")
  tab = open_tab("/")
  tab.click("Open: {boat}")
  tab.set_printing(true)
  expect stops(tab) == ["budget", "deficit", "the leak", "flood", "the sea"]
  expect not tab.is_visible(crosses)
  tab.set_printing(false)
  expect tab.bounding_boxes(crosses).size == 3
  strike(tab, "budget – deficit")
  expect not stops(tab).has("deficit")
}

fn scroll_to_end(tab: BrowserTab) {
  tab.scroll_by(css(".board fieldset"), 0.0, 5000.0)
  wait(1s)
}

test "a strike's notice is in sight, and clear of the buttons at the sketch's end" {
  set_time_limit(120s)
  (width, height) = each((1280, 720), (390, 844))
  tab = open_tab("/")
  tab.resize(width, height)
  tab.click("Open: {boat}")
  strike(tab, "budget – deficit")
  scroll_to_end(tab)
  box = tab.bounding_box(notice)
  expect box.y >= 0.0 and box.y + box.height <= F64(height)
  buttons = tab.bounding_boxes(css(".board footer button"))
  expect buttons.size == 4 and not buttons.any(it => it.overlaps(box))
  tab.click("Print the rough")
  expect not stops(tab).has("deficit")
  tab.click("Undo")
  expect stops(tab).has("deficit")
}

fn expect_clear_of_notices(tab: BrowserTab, controls: Str, window_height: Int) {
  boxes = tab.bounding_boxes(css(controls))
  for box in tab.bounding_boxes(notice) {
    expect box.y >= 0.0 and box.y + box.height <= F64(window_height)
    expect not boxes.any(it => it.overlaps(box))
  }
}

// A warning makes a notice taller, and Copy notes adds a second.
test "in any window, the sketch can be scrolled until every control is clear of every notice" {
  set_time_limit(120s)
  controls = ".board :is(header, .easel, footer) :is(button, label)"
  (width, height) = each((320, 568), (390, 844), (844, 390), (1024, 768), (1280, 720))
  tab = open_tab("/")
  tab.resize(width, height)
  tab.click("Open: {boat}")
  for link in ["budget – deficit", "flood – the sea"] {
    strike(tab, link)
    scroll_to_end(tab)
    expect_clear_of_notices(tab, controls, height)
    tab.set_storage_full(true)
  }

  tab.click("Copy notes")
  scroll_to_end(tab)
  expect tab.count(notice) == 2
  expect_clear_of_notices(tab, controls, height)
}

test "an ordinary notice doesn't move the sketch's buttons, so a double click lands twice" {
  set_time_limit(120s)
  (width, height) = each((390, 844), (1280, 720), (1280, 1000))
  tab = open_tab("/")
  tab.resize(width, height)
  tab.click("Open: {boat}")
  scroll_to_end(tab)
  tab.click(pin_on_board)
  before = tab.bounding_box(pin_on_board).y
  tab.click(pin_on_board)
  wait(1s)
  expect tab.bounding_box(pin_on_board).y == before
  expect_clear_of_notices(tab, ".board footer button", height)
  tab.click(pin_on_board)
  tab.double_click(pin_on_board)
  expect tab.texts(pin_on_board) == ["Pinned"] and tab.count(notice) == 0
}

test "on a phone, the page too can be scrolled until its last buttons are clear of a notice" {
  set_time_limit(120s)
  tab = open_tab("/?reach=close")
  tab.resize(390, 844)
  tab.set_storage_full(each(false, true))
  tab.click("Strike out ceiling – the dike")
  tab.scroll_by(css(".metaphor:last-child footer"), 0.0, 5000.0)
  wait(1s)
  expect_clear_of_notices(tab, "main button", 844)
}

const picture = ".board .sketch"

fn bottom_of(box: BoundingBox) -> F64 { box.y + box.height }

// Where what scrolls goes under the footer, or out of the board.
fn foot_of_view(tab: BrowserTab) -> F64 {
  min(tab.bounding_box(css(".board footer")).y, bottom_of(tab.bounding_box(css(".board"))) - 1.0)
}

// Whether every match is whole, inside the board's border and the window, and not under the footer.
// Half a pixel is allowed for rounding.
fn is_in_sight(tab: BrowserTab, selector: Str, window_height: Int) -> Bool {
  board = tab.bounding_box(css(".board"))
  foot = if selector.contains("footer") { bottom_of(board) } else { foot_of_view(tab) }
  tab.bounding_boxes(css(selector)).all(box => {
    board.x < box.x
      and box.x + box.width < board.x + board.width
      and box.y >= max(0.0, board.y + 0.5)
      and bottom_of(box) <= min(foot + 0.5, F64(window_height))
  })
}

fn expect_all_in_sight(tab: BrowserTab, window_height: Int) {
  expect tab.texts(css(".board footer button"))
    == ["Drawn lately", "Pin", "Copy notes", "Print the rough"]
  expect is_in_sight(tab, ".board h2", window_height)
  expect is_in_sight(tab, picture, window_height)
  expect is_in_sight(tab, ".board footer button", window_height)
}

// Scrolls down just far enough to show the target's foot, and tells whether it's then all in sight.
fn scroll_to(tab: BrowserTab, selector: Str, window_height: Int) -> Bool {
  hidden = bottom_of(tab.bounding_box(css(selector))) - foot_of_view(tab)
  if hidden > 0.0 {
    tab.scroll_by(css(".board"), 0.0, hidden.round())
    wait(1s)
  }

  is_in_sight(tab, selector, window_height)
}

fn open_boat(width: Int, height: Int) -> BrowserTab {
  tab = open_tab("/")
  tab.resize(width, height)
  tab.click("Open: {boat}")
  tab
}

test "a sketch opens with its title, its whole picture and its buttons in sight" {
  set_time_limit(120s)
  (width, height) = each((1366, 657), (1280, 720), (1280, 600), (800, 600), (390, 844))
  expect_all_in_sight(open_boat(width, height), height)
}

test "where the picture fits, it has its full size" {
  set_time_limit(120s)
  (width, height, full_width) = each((1440, 900, 646.0), (390, 844, 316.0))
  expect open_boat(width, height).bounding_box(css(picture)).width == full_width
}

test "on a phone that's held sideways, she can scroll to the whole picture, and to each control" {
  set_time_limit(120s)
  tab = open_boat(844, 390)
  expect scroll_to(tab, picture, 390) and tab.count(css(".board label")) == 9
  for way in 1..=9 {
    expect scroll_to(tab, ".board label:nth-of-type({way})", 390)
  }

  expect is_in_sight(tab, ".board footer button", 390)
}

test "on a laptop, a strike leaves the whole picture in sight, and its notice clear of the buttons" {
  set_time_limit(120s)
  tab = open_boat(1366, 657)
  strike(tab, "budget – deficit")
  wait(1s)
  expect_all_in_sight(tab, 657)
  expect tab.attribute(css(".board .drawing .first"), "data-part") == "boat"
  expect tab.bounding_box(notice).overlaps(tab.bounding_box("Undo"))
  expect_clear_of_notices(tab, ".board footer button", 657)
}

// The picture keeps its shape, and only has less than its column's width if that wouldn't fit.
fn expect_no_needless_shrinking(tab: BrowserTab, window_height: Int) {
  (box, easel) = (tab.bounding_box(css(picture)), tab.bounding_box(css(".easel")))
  workings = tab.bounding_box(css(".workings"))
  column = if workings.x > easel.x { workings.x - easel.x - 24.0 } else { easel.width }
  expect (box.height - framed_height(box.width)).abs() < 0.5
  top = if window_height >= 600 { box.y } else { tab.bounding_box(css(".board")).y + 1.0 }
  room = foot_of_view(tab) - top
  if framed_height(column) <= room {
    expect (box.width - column).abs() < 0.5
  } else {
    expect box.height >= room - 26.0
  }
}

fn framed_height(width: F64) -> F64 { (width - 4.0) * 242.0 / 320.0 + 4.0 }

// Titles wrap differently, and so do the buttons.
test "in any window, any sketch's whole picture can be seen at once, and is as large as will fit" {
  set_time_limit(120s)
  var rng = random.new(each(1, 2, 3, 4))
  tab = open_tab("/?reach=wild")
  for (lowest, highest) in [(600, 660), (660, 780), (780, 1100), (260, 420), (420, 600)] {
    (width, height) = (320 + rng.below(1200), lowest + rng.below(highest - lowest))
    tab.resize(width, height)
    tab.click("Open: {rng.sample(titles(tab), 1)[0]}")
    expect_no_needless_shrinking(tab, height)
    if height >= 600 { expect_all_in_sight(tab, height) }
    expect scroll_to(tab, picture, height)
    tab.press("escape")
  }
}

test "an open picture follows the window's size, up to the very height at which it fits" {
  set_time_limit(120s)
  tab = open_boat(1280, 800)
  for (width, height) in [
    (1280, 756), (1280, 755), (320, 600), (832, 600), (833, 600), (1280, 599),
  ] {
    tab.resize(width, height)
    wait(1s)
    expect_no_needless_shrinking(tab, height)
    if height >= 600 { expect_all_in_sight(tab, height) }
  }
}

// The boat's ways to cast it run on below its picture, and the dike's don't.
test "in a low window, she can't scroll past a picture that's beside its chains" {
  set_time_limit(120s)
  tab = open_tab("/")
  tab.resize(909, 531)
  tab.click("Open: {each(boat, dike)}")
  scroll_to_end(tab)
  expect is_in_sight(tab, picture, 531)
}

test "a tall notice, or two, still leaves the whole picture in sight" {
  set_time_limit(120s)
  (width, height) = each((1366, 657), (800, 600))
  tab = open_boat(width, height)
  tab.set_storage_full(true)
  tab.click(pin_on_board)
  tab.click("Copy notes")

  // A test's click scrolls the board first, though a real one doesn't.
  tab.scroll_by(css(".board"), 0.0, -5000.0)
  wait(1s)
  expect tab.count(notice) == 2 and is_in_sight(tab, picture, height)
  expect_clear_of_notices(tab, ".board footer button", height)
}

// These are larger windows with the page enlarged. In the narrow one the buttons take three rows.
test "in a tiny window, she can scroll to a picture that's worth seeing, and to the buttons" {
  set_time_limit(120s)
  (width, height) = each((320, 300), (480, 256))
  tab = open_boat(width, height)
  expect scroll_to(tab, picture, height) and tab.bounding_box(css(picture)).height >= 100.0
  tab.click("Copy notes")
  expect tab.copied() is not none
}

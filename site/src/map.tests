import random
import test_tabs { BrowserTab, css, open_blank_tab, open_tab }
import ./catalog { headlines }
import ./page_helpers {
  add_link, boat, dike, eggs, enter_subject, paper_sizes, tightrope, titles, watering_can,
}

with test_tabs

fn map_titles(tab: BrowserTab) -> List<Text> { tab.texts(css(".scenes li")) }

test "the map shows each link once, and draws a shared one from the word that it leaves" {
  tab = open_tab("/?tab=map&reach=close")
  expect map_titles(tab).size == 5 and map_titles(tab)[3] == watering_can
  expect tab.texts(css(".side.second .stop"))
    == ["the sea", "rising water", "the sea", "danger", "the drop", "the fire", "the banana skin"]

  // The line to the fire leaves "danger" in the middle of the third row, and drops to the fourth.
  to_fire = css(".side.second .lines path:nth-child(6)")
  expect tab.attribute(to_fire, "d") == "M89 135H95q6 0 6 10V179q0 10 6 10H203"
  expect tab.attribute(to_fire, "stroke-width") == "1.5"
  expect tab.attribute(css(".side.second .lines path:nth-child(4)"), "stroke-width") == "2.5"
}

test "pointing at a link picks out the scenes that use it, and striking it removes them" {
  set_time_limit(120s)
  tab = open_tab("/?tab=map&reach=close")
  tab.hover("Strike out flood – danger")
  expect tab.texts(css(".scenes li:not(.dim)")) == [tightrope, watering_can, eggs]
  tab.click("Strike out flood – danger")
  expect map_titles(tab) == [boat, dike]
  expect tab.count(css(".dim")) == 0
  tab.click("Open: {boat}")
  expect tab.texts(css(".board h2")) == [boat]
}

test "a crowded map says that it shows only the best" {
  tab = open_tab("/?tab=map")
  expect map_titles(tab).size == 12 and tab.has_text(css(".tally"), "These are the best 12.")
}

test "each row of the map has its own card's chains and parts, and opens its own scene" {
  set_time_limit(120s)
  (cards, tab) = (open_tab("/"), open_tab("/?tab=map"))
  expect tab.texts(css(".side.first h2")) == ["budget"]
  expect tab.texts(css(".side.second h2")) == ["flood"]
  expect map_titles(tab) == titles(cards).first_items(12)
  for i, title in map_titles(tab) {
    (card, row) = (".metaphor:nth-child({i + 1})", ".scenes li:nth-child({i + 1})")
    tab.hover("Open: {title}")
    for side in ["first", "second"] {
      expect tab.texts(css(".side.{side} .node:not(.dim) .stop"))
        == cards.texts(css("{card} .chain.{side} .stop:not(.subject)"))
      expect tab.attribute(css("{row} .drawing .{side}"), "data-part")
        == cards.attribute(css("{card} .drawing .{side}"), "data-part")
    }
  }

  tab.click("Open: {tightrope}")
  expect tab.texts(css(".board h2")) == [tightrope]
}

// A stretch of line that drops down a gutter, in the window's pixels. `top` tells whose it is.
data Drop { x: F64, top: F64, bottom: F64 }

fn drops(tab: BrowserTab, side: Str) -> List<Drop> {
  var found = List<Drop>()
  for at, box in tab.bounding_boxes(css(".side.{side} .lines path")) {
    path =
      tab.attribute(css(".side.{side} .lines path:nth-child({at + 1})"), "d") else panic("no d")
    if not path.contains("q6 0") { continue }

    // The path reads "M left top H turn q… H right", and the second side is mirrored.
    numbers = path.replace("M", "").replace("H", " ").replace("q", " ").words().list()
    [left, turn, right] = [0, 2, numbers.size - 1].filter_map(i => numbers[i].to_float())
      else panic("unexpected path: {path}")
    along = (turn + 6.0 - left) / (right - left)
    x = box.x + box.width * if side == "first" { along } else { 1.0 - along }
    found.push(Drop { x, top: box.y, bottom: box.y + box.height })
  }

  found
}

test "the map's lines keep apart, and clear of the words, however wide the window is" {
  set_time_limit(120s)
  pair = each("artificial+intelligence&second=cost+of+living", "budget&second=misinformation")
  tab = open_tab("/?tab=map&reach=wild&first={pair}")
  for width in [360, 1280] {
    tab.resize(width, 800)
    for side in ["first", "second"] {
      lines = drops(tab, side)
      words = tab.bounding_boxes(css(".side.{side} :is(.stop, .general, .strike span)"))
      expect not lines.is_empty()
      for line in lines {
        for other in lines {
          expect (other.top - line.top).abs() < 5.0 or (other.x - line.x).abs() >= 10.0
        }

        for word in words {
          expect line.x <= word.x - 9.0 or line.x >= word.x + word.width + 9.0
        }
      }
    }
  }
}

// A box's edges, with those on the second side mirrored, so that `inner` is always toward the
// scenes.
data Edges { outer: F64, inner: F64, top: F64, bottom: F64 }

fn edges_of(tab: BrowserTab, side: Str, selector: Str) -> List<Edges> {
  tab.bounding_boxes(css(selector)).map(box => {
    outer = if side == "first" { box.x } else { -box.x - box.width }
    Edges { outer, inner: outer + box.width, top: box.y, bottom: box.y + box.height }
  })
}

fn is_near(one: F64, other: F64) -> Bool { (one - other).abs() < 5.0 }

// Each scene's chain on one side, as she'd read it by following the lines from there to the
// subject.
fn traced_chains(tab: BrowserTab, side: Str) -> List<Text> {
  (subject, heading) =
    (tab.texts(css(".side.{side} h2"))[0], edges_of(tab, side, ".side.{side} h2")[0])
  (names, words) = (tab.texts(css(".side.{side} .stop")), edges_of(tab, side, ".side.{side} .name"))
  lines = edges_of(tab, side, ".side.{side} .lines path")
  var chains = List<Text>(), followed = Set<Text>()
  for scene in edges_of(tab, side, ".scenes li") {
    var x = scene.outer, y = (scene.top + scene.bottom) / 2.0, stops = List<Text>()
    while not is_near(y, heading.bottom) {
      arriving = lines.filter(it => is_near(it.inner, x) and is_near(it.bottom, y))
      expect arriving.size == 1
      line = arriving[0]
      at = words.find_where(it => it.top < y < it.bottom and line.outer < it.outer < line.inner)
        else panic("a line has no word")
      stops.insert(0, names[at])
      followed.add("{line.inner} {line.bottom}")
      (x, y) = (line.outer, line.top)
    }

    expect heading.outer <= x <= heading.inner
    chains.push("{subject} – {stops.join(" – ")}")
  }

  expect followed.size == lines.size and words.size == lines.size
  chains
}

// Each scene between its two chains.
fn traced_rows(tab: BrowserTab) -> List<Text> {
  (firsts, seconds) = (traced_chains(tab, "first"), traced_chains(tab, "second"))
  var rows = List<Text>()
  for at, title in map_titles(tab) { rows.push("{firsts[at]} | {title} | {seconds[at]}") }
  rows
}

// Prints the map on each kind of sheet. It has to be whole there, and read as it does on the
// screen.
fn printed_rows(tab: BrowserTab) -> List<Text> {
  on_screen = traced_rows(tab)
  tab.set_printing(true)
  for (width, height) in paper_sizes {
    tab.resize(width, height)
    (page, frame) = (tab.bounding_box(css("html")), tab.bounding_box(css(".scroller")))
    expect page.height <= F64(height) and not tab.overflows_horizontally(css("html, .side h2"))
    expect frame.x + frame.width <= F64(width) and frame.y + frame.height - page.y <= F64(height)
    for box in tab.bounding_boxes(css(".map :is(h2, .name, .lines path, .scenes li)")) {
      expect frame.x <= box.x and box.x + box.width <= frame.x + frame.width
      expect frame.y <= box.y and box.y + box.height <= frame.y + frame.height
    }

    expect traced_rows(tab) == on_screen and not tab.is_visible(css(".strike > *"))
  }

  tab.set_printing(false)
  on_screen
}

test "the map for a budget and a flood is printed whole on one sheet" {
  set_time_limit(120s)
  rows = printed_rows(open_tab("/?tab=map"))
  expect rows.size == 12
  expect rows[0] == "budget – deficit – the leak | {boat} | flood – the sea"
  expect rows[8]
    == "budget – afloat – sinking – the ship | Rearranging the deck chairs | "
      + "flood – rising water – the sea"
  expect rows[11]
    == "budget – treasury – the piggy bank | Raiding the piggy bank | "
      + "flood – rescue – emergency – the hammer"
}

test "so is a wide map, with long subjects and far-fetched chains" {
  set_time_limit(120s)
  tab = open_tab("/?tab=map&reach=wild&first=artificial+intelligence&second=cost+of+living")
  rows = printed_rows(tab)
  expect rows.size == 12
  expect rows[0].contains("| The balloon and the pin |")
    and rows[11].contains("| Slicing the pie |")
  expect rows[10]
    == "artificial intelligence – bubble – crypto – coin – the coins | "
      + "Raiding the piggy bank | cost of living – bills – the hammer"
}

test "so is a map of one scene, while the box for her own links is showing" {
  set_time_limit(120s)
  tab = open_tab("/?tab=map")
  enter_subject(tab, "First", "zeppelin")
  add_link(tab, "zeppelin", "wind")
  expect tab.is_visible(css(".own-links"))
  expect printed_rows(tab) == [
    "zeppelin – wind – storm – the storm | Head in the sand | flood – sandbag – sand – the sand",
  ]
}

test "a map is printed without a link that she has struck out, and is then as it was on the screen" {
  set_time_limit(120s)
  tab = open_tab("/?tab=map")
  tab.click("Strike out budget – deficit")
  before = tab.bounding_boxes(css(".map .name"))
  rows = printed_rows(tab)
  expect rows[0] == "budget – afloat – the boat | {boat} | flood – the sea"
  expect not rows.any(it => it.contains("budget – deficit"))
  tab.resize(1280, 800)
  expect tab.bounding_boxes(css(".map .name")) == before
  expect tab.bounding_boxes(css(".strike svg")).size == tab.count(css(".lines path"))
  tab.resize(390, 844)
  expect tab.overflows_horizontally(css(".scroller"))
}

// The rows that the map should have, going by the cards for the same search.
fn rows_on_cards(tab: BrowserTab) -> List<Text> {
  tab.click("Sketches")
  var rows = List<Text>()
  for at, title in titles(tab).first_items(12) {
    card = ".metaphor:nth-child({at + 1})"
    first = tab.texts(css("{card} .chain.first .stop")).join(" – ")
    second = tab.texts(css("{card} .chain.second .stop")).join(" – ")
    rows.push("{first} | {title} | {second}")
  }

  rows
}

test "any map is printed whole, with each scene joined to both subjects by just its card's chains" {
  set_time_limit(120s)
  var rng = random.new(each(1, 2, 3, 4)), printed = 0
  tab = open_blank_tab()
  for reach in ["close", "loose", "wild"] {
    pair = rng.sample(headlines, 2).map(it => it.replace(" ", "+"))
    tab.resize(360 + rng.below(1200), 800)
    tab.visit("/?tab=map&reach={reach}&first={pair[0]}&second={pair[1]}")
    if map_titles(tab).size > 1 { tab.click(css(".side.second .node:last-child .strike")) }

    if map_titles(tab).is_empty() { continue }
    expect printed_rows(tab) == rows_on_cards(tab)
    printed += 1
  }

  expect printed >= 2
}

// The map guesses how wide a subject is, and “щ” is much wider than its guess.
test "the longest of subjects are printed in full, on either side" {
  set_time_limit(120s)
  first = "department of work and welfare"
  second = each("w", "щ").repeat(30)
  tab = open_tab("/?tab=map&reach={each("close", "wild")}")
  for (field, subject, word) in [("First", first, "deficit"), ("Second", second, "rescue")] {
    enter_subject(tab, field, subject)
    add_link(tab, subject, word)
  }

  expect tab.texts(css(".side h2")) == [first, second]
  expect printed_rows(tab) == rows_on_cards(tab)
}

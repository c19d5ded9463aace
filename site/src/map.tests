import test_tabs { BrowserTab, css, open_tab }
import ./app { titles }

with test_tabs

fn scenes(tab: BrowserTab) -> List<Text> { tab.texts(css(".scenes li")) }

test "the map shows each link once, and draws a shared one from the word that it leaves" {
  tab = open_tab("/?tab=map&reach=close")
  expect scenes(tab).size == 5 and scenes(tab)[3] == "Fighting a fire with a watering can"
  expect tab.texts(css(".side.second .stop"))
    == ["the sea", "rising water", "the sea", "danger", "the drop", "the fire", "the banana skin"]

  // The line to the fire leaves "danger" in the middle of the third row, and drops to the fourth.
  to_fire = css(".side.second .lines path:nth-child(6)")
  expect tab.attribute(to_fire, "d") == "M89 135H95q6 0 6 10V179q0 10 6 10H203"
  expect tab.attribute(to_fire, "stroke-width") == "1.5"
  expect tab.attribute(css(".side.second .lines path:nth-child(4)"), "stroke-width") == "2.5"
}

test "pointing at a link picks out the scenes that use it, and striking it removes them" {
  tab = open_tab("/?tab=map&reach=close")
  tab.hover("Strike out flood – danger")
  expect tab.texts(css(".scenes li:not(.dim)"))
    == ["Walking a tightrope", "Fighting a fire with a watering can", "All the eggs in one basket"]
  tab.click("Strike out flood – danger")
  expect scenes(tab) == ["Bailing out a leaking boat", "The boy with his finger in the dike"]
  expect tab.count(css(".dim")) == 0
  tab.click("Open: Bailing out a leaking boat")
  expect tab.texts(css(".board h2")) == ["Bailing out a leaking boat"]
}

test "a crowded map says that it shows only the best" {
  tab = open_tab("/?tab=map")
  expect scenes(tab).size == 12 and tab.has_text(css(".tally"), "These are the best 12.")
}

test "each row of the map has its own card's chains and parts, and opens its own scene" {
  (cards, tab) = (open_tab("/"), open_tab("/?tab=map"))
  expect tab.texts(css(".side.first h2")) == ["budget"]
  expect tab.texts(css(".side.second h2")) == ["flood"]
  expect scenes(tab) == titles(cards).first_items(12)
  for i, title in scenes(tab) {
    (card, row) = (".metaphor:nth-child({i + 1})", ".scenes li:nth-child({i + 1})")
    tab.hover("Open: {title}")
    for side in ["first", "second"] {
      expect tab.texts(css(".side.{side} .node:not(.dim) .stop"))
        == cards.texts(css("{card} .chain.{side} .stop:not(.subject)"))
      expect tab.attribute(css("{row} .drawing .{side}"), "data-part")
        == cards.attribute(css("{card} .drawing .{side}"), "data-part")
    }
  }

  tab.click("Open: Walking a tightrope")
  expect tab.texts(css(".board h2")) == ["Walking a tightrope"]
}

// A stretch of line that drops down a gutter, in the window's pixels. `top` tells whose it is.
data Drop { x: F64, top: F64, bottom: F64 }

fn drops(tab: BrowserTab, side: Str) -> List<Drop> {
  var found = List<Drop>()
  for at, box in tab.bounding_boxes(css(".side.{side} .lines path")) {
    path =
      tab.attribute(css(".side.{side} .lines path:nth-child({at + 1})"), "d") else panic("no d")
    if not path.contains("q6 0") { continue }

    // The path reads "M left top H turn q… H right", and the second side is mirrored.
    numbers = path.replace("M", "").replace("H", " ").replace("q", " ").words().list()
    [left, turn, right] = [0, 2, numbers.size - 1].filter_map(i => numbers[i].to_float())
      else panic("unexpected path: {path}")
    along = (turn + 6.0 - left) / (right - left)
    x = box.x + box.width * if side == "first" { along } else { 1.0 - along }
    found.push(Drop { x, top: box.y, bottom: box.y + box.height })
  }

  found
}

test "the map's lines keep apart, and clear of the words, however wide the window is" {
  set_time_limit(120s)
  pair = each("artificial+intelligence&second=cost+of+living", "budget&second=misinformation")
  tab = open_tab("/?tab=map&reach=wild&first={pair}")
  for width in [360, 1280] {
    tab.resize(width, 800)
    for side in ["first", "second"] {
      lines = drops(tab, side)
      words = tab.bounding_boxes(css(".side.{side} :is(.stop, .general, .strike span)"))
      expect not lines.is_empty()
      for line in lines {
        for other in lines {
          expect (other.top - line.top).abs() < 5.0 or (other.x - line.x).abs() >= 10.0
        }

        for word in words {
          expect line.x <= word.x - 9.0 or line.x >= word.x + word.width + 9.0
        }
      }
    }
  }
}

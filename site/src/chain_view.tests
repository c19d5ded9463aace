import test_tabs { BoundingBox, css, open_tab }
import ./page_helpers { boat, pin_cards }

with test_tabs

fn middle(box: BoundingBox) -> F64 { box.x + box.width / 2.0 }

// A button's own background isn't printed, so the line has to be something inside it.
test "wherever chains are printed, a line joins each word to the next, with no cross" {
  set_time_limit(120s)
  tab = open_tab("/?first=doping&second=budget&reach=wild")
  pin_cards(tab, [boat, "The tip of the iceberg"])
  place = each("shortlist", "cards", "board")
  if place != "shortlist" { tab.click("Sketches") }
  if place == "board" { tab.click("Open: The tip of the iceberg") }
  tab.set_printing(true)
  expect not tab.is_visible(css(".strike svg"))
  above = tab.bounding_boxes(css(".chain li:not(:last-child) > :last-child"))
  below = tab.bounding_boxes(css(".chain li:not(:first-child) .stop"))
  lines = tab.bounding_boxes(css(".chain .strike > *"))
  expect lines.size == below.size
  for at, line in lines {
    expect 1.0 <= line.width <= 3.0 and line.height >= 12.0
    expect (middle(line) - middle(below[at])).abs() < 1.0
    expect (line.y - above[at].y - above[at].height).abs() < 1.0
    expect (line.y + line.height - below[at].y).abs() < 1.0
  }
}

test "a printed map has its lines, and no crosses on them" {
  set_time_limit(120s)
  tab = open_tab("/?tab=map")
  expect tab.is_visible(css(".strike svg"))
  tab.set_printing(true)
  expect tab.is_visible(css(".lines path")) and not tab.is_visible(css(".strike > *"))
}

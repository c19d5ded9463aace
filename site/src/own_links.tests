import test_tabs { BrowserTab, css, open_tab }
import ./page_helpers { add_link, enter_subject, link_anywhere, show_notebook, titles, top_chain }

with test_tabs

test "an unknown subject finds scenes once it's linked, and is remembered" {
  tab = open_tab("/")
  enter_subject(tab, "First", "Bus lanes")
  expect tab.is_visible("The web doesn't know bus lanes yet. What does it make you think of?")
  expect titles(tab).is_empty()
  add_link(tab, "bus lanes", "deficit")
  add_link(tab, "bus lanes", "gridlock")
  expect top_chain(tab, "first") == ["bus lanes", "deficit", "the leak"]

  tab.visit("/?first=bus+lane")
  expect top_chain(tab, "first") == ["bus lanes", "deficit", "the leak"]
  show_notebook(tab)
  expect tab.texts(css(".own li small")) == ["deficit, gridlock"]
  tab.click("Remove your links from bus lanes")
  expect tab.count(css(".own li")) == 0
  tab.click("Undo")
  expect tab.texts(css(".own li small")) == ["deficit, gridlock"]
}

test "an unknown phrase offers the known words in it" {
  tab = open_tab("/?second=sugar+tax+rise")
  expect tab.texts(css(".near button")) == ["sugar", "tax"]
  tab.click(css(".near button", text: "tax"))
  expect tab.value("Second subject") == "tax" and top_chain(tab, "second")[0] == "tax"
}

test "adding a link that she has struck out doesn't bring it back" {
  tab = open_tab("/")
  tab.click("Strike out flood – rain")
  tab.click("Add your own links")
  add_link(tab, "flood", "rain")
  expect tab.texts(css(".chip del")) == ["rain"]
  expect tab.count(link_anywhere("flood – rain")) == 0
}

test "her own link leads back to her subject too, and goes when she removes it" {
  tab = open_tab("/?first=bus+lanes")
  add_link(tab, "bus lanes", "deficit")
  add_link(tab, "bus lanes", "gridlock")
  tab.visit("/?first=gridlock")
  expect tab.count(link_anywhere("gridlock – bus lanes")) > 0
  show_notebook(tab)
  tab.click("Remove your links from bus lanes")
  tab.click("Sketches")
  expect tab.count(link_anywhere("gridlock – bus lanes")) == 0
  expect not titles(tab).is_empty()
}

test "a link that she has added from both ends stays in use until she has removed both" {
  by_budget = css(".chain.first li:nth-child(2) [aria-label='Strike out lottery – budget']")
  tab = open_tab("/?linking=true")
  add_link(tab, "budget", "lottery")
  enter_subject(tab, "First", "lottery")
  add_link(tab, "lottery", "budget")
  expect tab.count(by_budget) == 8
  tab.click("Remove: budget")
  expect tab.is_visible("Removed lottery – budget.") and tab.count(by_budget) == 8
  show_notebook(tab)
  expect tab.texts(css(".own li :is(span, small)")) == ["budget", "lottery"]
  tab.click("Remove your links from budget")
  tab.click("Sketches")
  expect tab.count(by_budget) == 0 and not titles(tab).is_empty()
}

test "Undo puts back the links that she removed, and keeps one that she has added since" {
  tab = open_tab("/?first=bus+lanes&tab=notebook")
  add_link(tab, "bus lanes", "deficit")
  tab.click("Remove your links from bus lanes")
  add_link(tab, "bus lanes", "gridlock")
  tab.click("Undo")
  expect tab.texts(css(".own li small")) == ["gridlock, deficit"]
}

test "a change to her links keeps one that another tab saved while this one was frozen" {
  tab = open_tab("/?first=bus+lanes&tab=notebook")
  add_link(tab, "bus lanes", "deficit")
  tab.store(:unsent, "notebook", `{"own":{"bus lanes":["deficit","road"]}}`, is_heard: false)
  match each("add", "remove one", "remove all") {
    "add" => add_link(tab, "bus lanes", "gridlock")
    "remove one" => tab.click("Remove: deficit")
    else => tab.click("Remove your links from bus lanes")
  }

  expect tab.has_text(css(".own"), "road")
}

test "adding a link doesn't put back one that another tab removed while this one was frozen" {
  tab = open_tab("/?first=bus+lanes&tab=notebook")
  add_link(tab, "bus lanes", "deficit")
  tab.store(:unsent, "notebook", `{}`, is_heard: false)
  add_link(tab, "bus lanes", "gridlock")
  expect tab.texts(css(".own li small")) == ["gridlock"]
}

test "a reload keeps her own links open, so the page is as she left it" {
  tab = open_tab("/?tab=map&first=pension&second=student+loan&reach=wild")
  tab.click("Add your own links")
  tab.click(css("h1"))
  tab.press("end")
  before = tab.bounding_box(css("html"))
  tab.reload()
  expect tab.bounding_box(css("html")) == before
  tab.click("Add your own links")
  expect tab.count(css(".own-links")) == 0
}

import test_tabs { css, open_tab, wait }
import ./page_helpers { boat, link_on, show_notebook, titles, top_chain }

with test_tabs

test "an empty notebook says how to fill it" {
  tab = open_tab("/?tab=notebook")
  expect tab.is_visible("None yet. Press the × on any link in a chain.")
  expect tab.count(css(".notebook li")) == 0 and tab.count(css(".badge")) == 0
}

test "struck links are listed, newest first, and each can be restored by itself" {
  tab = open_tab("/")
  tab.click(link_on(boat, "budget – deficit"))
  tab.click(link_on(boat, "afloat – the boat"))
  expect tab.texts(css(".badge")) == ["2"]
  show_notebook(tab)
  expect tab.texts(css(".struck del")) == ["afloat – the boat", "budget – deficit"]
  expect tab.texts(css(".struck small")) == [boat]
  tab.click("Restore budget – deficit")
  expect tab.texts(css(".struck del")) == ["afloat – the boat"]
  tab.click("Sketches")
  expect top_chain(tab, "first") == ["budget", "deficit", "the leak"]
}

test "resting scenes count down, and one can be brought back early" {
  tab = open_tab("/")
  tab.click("Drawn lately: {boat}")
  tab.click("Not today: Noah's ark")
  show_notebook(tab)
  expect tab.texts(css(".resting li span")) == ["Noah's ark", boat]
  expect tab.texts(css(".resting small"))[0] == "Passed over, back tomorrow"
  expect tab.texts(css(".resting small"))[1].ends_with(", back in 30 days")
  wait(24h)
  expect tab.texts(css(".resting li span")) == [boat] and tab.texts(css(".badge")) == ["1"]
  expect tab.texts(css(".resting small"))[0].ends_with(", back in 29 days")
  tab.click("Bring back {boat}")
  tab.click("Sketches")
  expect titles(tab)[0] == boat
}

// This is the text that earlier visits have left in people's browsers, so it has to go on reading.
const saved_earlier = `{"struck":[{"from":{"word":"flood"},"to":{"word":"rain"}},`
  + `{"from":{"word":"flood"},"to":{"part":["leaking-boat","sea"]}}],`
  + `"rests":{"noahs-ark":{"reason":"drawn","since":"2027-02-20"},`
  + `"retired-scene":{"reason":"passed","since":"2027-03-01"}},`
  + `"own":{"bus lane":["road"],"zeppelin":["wind","ship"]}}`

test "a notebook from an earlier visit is listed, and one subject's links can be removed" {
  tab = open_tab("/")
  tab.store(:unsent, "notebook", saved_earlier)
  tab.visit("/?tab=notebook")
  expect tab.texts(css(".struck del")) == ["flood – the sea", "flood – rain"]
  expect tab.texts(css(".resting li span")) == ["retired-scene", "Noah's ark"]
  expect tab.texts(css(".resting small"))[1] == "Marked drawn Feb 20, back in 21 days"
  expect tab.texts(css(".badge")) == ["6"]
  tab.click("Remove your links from zeppelin")
  expect tab.texts(css(".own li span")) == ["bus lane"]
}

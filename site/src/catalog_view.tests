import test_tabs { css, open_tab }
import ./page_helpers { boat, tightrope, titles }

with test_tabs

test "the catalog has every scene, and can be searched by title or by word" {
  tab = open_tab("/?tab=catalog")
  expect tab.count(css(".entry")) == 48
  expect tab.texts(css(".shelf h2")) == ["Sayings", "Fables", "Stock scenes"]
  tab.type("Search the catalog", " Whistleblower")
  expect titles(tab) == ["Opening a can of worms", "The emperor's new clothes"]
  tab.type("Search the catalog", "zeppelin")
  expect titles(tab).is_empty() and tab.is_visible("0 scenes. Try a shorter word.")
}

test "a scene that's marked as drawn here is left out of searches, and a struck word shows" {
  tab = open_tab("/")
  tab.click("Strike out flood – the sea")
  tab.click("Catalog")
  tab.type("Search the catalog", "leaking")
  expect tab.texts(css(".entry li")).last() == "The sea: flood, rising water, debt, sea, problem"
  expect tab.texts(css(".entry del")) == ["flood"]
  tab.click("Drawn lately: {boat}")
  expect tab.has_text(css(".entry footer"), "back in 30 days")
  tab.click("Sketches")
  expect titles(tab).size == 19 and not titles(tab).has(boat)
}

test "a scene can be brought back from the catalog, and the others go on resting" {
  tab = open_tab("/")
  tab.click("Not today: Noah's ark")
  expect tab.is_visible("“Noah's ark” is set aside until tomorrow.")
  tab.click("Not today: {tightrope}")
  tab.click("Catalog")
  tab.click("Bring back Noah's ark")
  expect tab.texts(css(".entry.resting h3")) == [tightrope]
  tab.click("Sketches")
  expect titles(tab).has("Noah's ark") and not titles(tab).has(tightrope)
}

test "a scene that's out for today can be marked as drawn, and Undo leaves it out for today" {
  tab = open_tab("/")
  tab.click("Not today: Noah's ark")
  tab.click("Catalog")
  expect tab.texts(css(".resting small")) == ["Passed over, back tomorrow"]
  tab.click("Drawn lately: Noah's ark")
  expect tab.texts(css(".resting small")) == ["Marked drawn Mar 1, back in 30 days"]
  expect tab.texts(css(".resting button")) == ["Bring back"]
  tab.click("Undo")
  expect tab.texts(css(".resting small")) == ["Passed over, back tomorrow"]
}

test "a part is found by the name that the chains give it" {
  tab = open_tab("/?tab=catalog")
  tab.type("Search the catalog", "the leak")
  expect titles(tab) == [boat]
}

test "every entry is found by each of the phrases that it shows" {
  tab = open_tab("/?tab=catalog")
  for kind in Kind.all {
    for at, scene in catalog.scenes.filter(it => it.kind == kind) {
      entry = ".shelf:nth-of-type({Int(kind) + 1}) .entry:nth-child({at + 1})"
      for line in tab.texts(css("{entry} h3, {entry} .gist")) { expect mentions(scene, line) }
      parts = tab.texts(css("{entry} li"))
      expect parts.size == scene.parts.size
      for line in parts {
        for phrase in line.replace(":", ",").split(',') { expect mentions(scene, phrase) }
      }
    }
  }
}

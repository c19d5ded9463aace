import ./rule_helpers { web_of }

fn route(web: Web, from: Str, to: Str, reach: Size = 3) -> Text? {
  found = best_chains(web, :word(from), reach)
  var text: Text = from
  for link in try found.get(:word(to)) {
    if link.to is :word(word) { text.add(" {word}") }
  }

  text
}

test "a chain is found in either direction, but not beyond the reach" {
  web = web_of(["budget debt sinking boat oar"])
  expect route(web, "budget", "boat") == "budget debt sinking boat"
  expect route(web, "boat", "budget") == "boat sinking debt budget"
  expect route(web, "budget", "oar") is none
  expect route(web, "budget", "oar", reach: 4) == "budget debt sinking boat oar"
}

test "a specific word beats a general one, whichever is listed first" {
  for paths in [
    ["budget thing boat", "budget leak boat"],
    ["budget leak boat", "budget thing boat"],
  ] {
    expect route(web_of(paths, general: ["thing"]), "budget", "boat") == "budget leak boat"
  }
}

test "a shorter chain wins even through a general word" {
  web = web_of(["budget debt sinking boat", "budget thing boat"], general: ["thing"])
  expect route(web, "budget", "boat") == "budget thing boat"
}

test "a link that's struck out is gone in both directions" {
  web = web_of(["budget leak boat", "budget debt sinking boat"])
  left = web.without([Link.between("leak", "budget")])
  expect route(left, "budget", "boat") == "budget debt sinking boat"
  expect route(left, "boat", "budget") == "boat sinking debt budget"
}

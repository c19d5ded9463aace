pub fn day(text: Str) -> Date { Date.parse(text) else panic("{text} isn't a date") }

test "a link is struck out once, and can be restored from either end" {
  var notebook = Notebook()
  notebook.strike(Link.between("budget", "leak"))
  notebook.strike(Link.between("leak", "budget"))
  notebook.strike(Link.between("leak", "tap"))
  expect notebook.struck.size == 2
  notebook.restore(Link.between("leak", "budget"))
  expect notebook.struck == [Link.between("leak", "tap")]
}

test "a drawn scene rests for thirty days, and one that's passed over for a day" {
  var notebook = Notebook()
  notebook.set_aside("ark", :drawn, day("2027-01-08"))
  notebook.set_aside("dike", :passed, day("2027-01-08"))
  expect notebook.is_resting("ark", day("2027-02-06"))
  expect not notebook.is_resting("ark", day("2027-02-07"))
  expect notebook.is_resting("dike", day("2027-01-08"))
  expect not notebook.is_resting("dike", day("2027-01-09"))
  expect not notebook.is_resting("boat", day("2027-01-08"))
}

test "neither a pass nor a clock that's put back ends a drawn scene's rest" {
  var notebook = Notebook()
  notebook.set_aside("ark", :drawn, day("2027-01-08"))
  notebook.set_aside("ark", :passed, day("2027-01-09"))
  expect notebook.is_resting("ark", day("2027-02-06"))
  expect notebook.is_resting("ark", day("2020-01-01"))
}

test "bringing one scene back leaves the others resting" {
  var notebook = Notebook()
  for scene in ["ark", "boat", "dike"] { notebook.set_aside(scene, :drawn, day("2027-01-08")) }
  notebook.bring_back("ark")
  notebook.bring_back("a scene that isn't resting")
  expect notebook.resting(day("2027-01-09")).map(it => it.0).sorted() == ["boat", "dike"]
}

test "a scene that's drawn again rests from the later day" {
  var notebook = Notebook()
  notebook.set_aside("ark", :drawn, day("2027-01-08"))
  notebook.set_aside("ark", :drawn, day("2027-01-18"))
  expect notebook.is_resting("ark", day("2027-02-16"))
  expect not notebook.is_resting("ark", day("2027-02-17"))
}

test "a notebook reads back as it was saved" (notebook: Notebook) {
  expect json.try_decode<Notebook>(json.encode(notebook)) == notebook
}

test "her own links run both ways, and her word goes with the last of them" {
  var notebook = Notebook()
  notebook.associate("bus lane", ["road"])
  expect notebook.own_links()
    == [Link.between("bus lane", "road"), Link.between("road", "bus lane")]
  notebook.dissociate("bus lane", ["road"])
  expect notebook.own.is_empty()
}

test "if two tabs set one scene aside, merging keeps the longer rest" {
  var passed = Notebook(), drawn = Notebook()
  passed.set_aside("ark", :passed, day("2027-01-09"))
  drawn.set_aside("ark", :drawn, day("2027-01-08"))
  expect passed.merged(Notebook(), drawn) == drawn and drawn.merged(Notebook(), passed) == drawn
}

test "a notebook from before there were pins loses nothing" {
  text = `{"struck":[{"from":{"word":"budget"},"to":{"word":"deficit"}}],`
    + `"rests":{"ark":{"reason":"drawn","since":"2027-01-08"}},"own":{"gates":["charity"]}}`
  var expected = Notebook()
  expected.strike(Link.between("budget", "deficit"))
  expected.set_aside("ark", :drawn, day("2027-01-08"))
  expected.associate("gates", ["charity"])
  expect json.try_decode<Notebook>(text) == expected
}

import ./rule_helpers { blanks, day, notebook_with_words, worded_pin, wordings }

test "a link is struck out once, and can be restored from either end" {
  var notebook = Notebook()
  notebook.strike(Link.between("budget", "leak"))
  notebook.strike(Link.between("leak", "budget"))
  notebook.strike(Link.between("leak", "tap"))
  expect notebook.struck.size == 2
  notebook.restore(Link.between("leak", "budget"))
  expect notebook.struck == [Link.between("leak", "tap")]
}

test "a drawn scene rests for thirty days, and one that's passed over for a day" {
  var notebook = Notebook()
  notebook.set_aside("ark", :drawn, day("2027-01-08"))
  notebook.set_aside("dike", :passed, day("2027-01-08"))
  expect notebook.is_resting("ark", day("2027-02-06"))
  expect not notebook.is_resting("ark", day("2027-02-07"))
  expect notebook.is_resting("dike", day("2027-01-08"))
  expect not notebook.is_resting("dike", day("2027-01-09"))
  expect not notebook.is_resting("boat", day("2027-01-08"))
}

test "neither a pass nor a clock that's put back ends a drawn scene's rest" {
  var notebook = Notebook()
  notebook.set_aside("ark", :drawn, day("2027-01-08"))
  notebook.set_aside("ark", :passed, day("2027-01-09"))
  expect notebook.is_resting("ark", day("2027-02-06"))
  expect notebook.is_resting("ark", day("2020-01-01"))
}

test "bringing one scene back leaves the others resting" {
  var notebook = Notebook()
  for scene in ["ark", "boat", "dike"] { notebook.set_aside(scene, :drawn, day("2027-01-08")) }
  notebook.bring_back("ark")
  notebook.bring_back("a scene that isn't resting")
  expect notebook.resting(day("2027-01-09")).map(it => it.0).sorted() == ["boat", "dike"]
}

test "a scene that's drawn again rests from the later day" {
  var notebook = Notebook()
  notebook.set_aside("ark", :drawn, day("2027-01-08"))
  notebook.set_aside("ark", :drawn, day("2027-01-18"))
  expect notebook.is_resting("ark", day("2027-02-16"))
  expect not notebook.is_resting("ark", day("2027-02-17"))
}

test "a notebook reads back as it was saved" (notebook: Notebook) {
  expect json.try_decode<Notebook>(json.encode(notebook)) == notebook
}

test "her own links run both ways, and her word goes with the last of them" {
  var notebook = Notebook()
  notebook.associate("bus lane", ["road"])
  expect notebook.own_links()
    == [Link.between("bus lane", "road"), Link.between("road", "bus lane")]
  notebook.dissociate("bus lane", ["road"])
  expect notebook.own.is_empty()
}

test "if two tabs set one scene aside, merging keeps the longer rest" {
  var passed = Notebook(), drawn = Notebook()
  passed.set_aside("ark", :passed, day("2027-01-09"))
  drawn.set_aside("ark", :drawn, day("2027-01-08"))
  expect passed.merged(Notebook(), drawn) == drawn and drawn.merged(Notebook(), passed) == drawn
}

test "a notebook from before there were pins loses nothing" {
  text = `{"struck":[{"from":{"word":"budget"},"to":{"word":"deficit"}}],`
    + `"rests":{"ark":{"reason":"drawn","since":"2027-01-08"}},"own":{"gates":["charity"]}}`
  var expected = Notebook()
  expected.strike(Link.between("budget", "deficit"))
  expected.set_aside("ark", :drawn, day("2027-01-08"))
  expected.associate("gates", ["charity"])
  expect json.try_decode<Notebook>(text) == expected
}

test "a load adds the file's strikes and links to hers, and a second load adds nothing" {
  (shared, hers, filed) =
    (Link.between("budget", "leak"), Link.between("leak", "tap"), Link.between("flood", "rain"))
  var notebook = Notebook(), file = Notebook()
  for link in [shared, hers] { notebook.strike(link) }
  for link in [filed, shared.reversed()] { file.strike(link) }
  notebook.associate("gates", ["charity", "fence"])
  file.associate("zeppelin", ["wind"])
  file.associate("gates", ["billionaire", "charity"])
  for _ in 0..2 {
    notebook.apply(:load(file))
    expect notebook.struck == [shared, hers, filed]
    expect notebook.own.keys() == ["gates", "zeppelin"]
    expect notebook.own.values() == [["charity", "fence", "billionaire"], ["wind"]]
  }
}

test "a load keeps the rest that ends later, whichever of the two has it" {
  var one = Notebook(), other = Notebook()
  one.set_aside("ark", :drawn, day("2027-01-08"))
  other.set_aside("ark", :passed, day("2027-01-20"))
  one.set_aside("dike", :drawn, day("2026-11-01"))
  other.set_aside("dike", :passed, day("2027-01-20"))
  (hers, file) = each((one, other), (other, one))
  var notebook = copy hers
  notebook.apply(:load(file))
  expect notebook.rests.get("ark") == Rest { reason: :drawn, since: day("2027-01-08") }
  expect notebook.rests.get("dike") == Rest { reason: :passed, since: day("2027-01-20") }
}

test "a load or an Undo fills in just the words that are blank" {
  for spot in [Spot.caption, Spot.label("leak")] {
    for hers in wordings {
      for filed in wordings {
        file = notebook_with_words(spot, filed)
        var loaded = notebook_with_words(spot, hers), undone = notebook_with_words(spot, hers)
        loaded.apply(:load(file))
        undone.apply(:shortlist(:put_back(file.shortlist.entries)))
        for notebook in [loaded, undone] {
          text = notebook.shortlist.words_on(worded_pin).at(spot)
          expect text == if blanks.has(hers) and filed != "" { filed } else { hers }
        }
      }
    }
  }
}

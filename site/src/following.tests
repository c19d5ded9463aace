import ./catalog { catalog }
import ./rule_helpers { day }
import ./search { Brief, find }
import ./web { Link }

const dike_id = "finger-in-the-dike"
const budget = Seat { subject: "budget", part: "dike" }
const flood = Seat { subject: "flood", part: "sea" }

fn standing(notebook: Notebook, pin: Pin, today: Str = "2027-01-08") -> Standing {
  follow(catalog.web, catalog.scenes, notebook, "budget", "flood", [pin], day(today))[0]
}

test "every casting that a far-fetched search finds has the same chains as a pin" {
  (brief, today) = (Brief { first: "flood", second: "budget", reach: 4 }, day("2027-01-08"))
  var pins = List<Pin>(), expected = List<Standing>()
  for found in find(catalog.web, catalog.scenes, Notebook(), brief, today) {
    for way in found.castings {
      first = Seat { subject: "flood", part: way.first.part.name }
      pins.push(Pin(found.scene.id, first, Seat { subject: "budget", part: way.second.part.name }))
      expected.push(:ready(way))
    }
  }

  expect pins.size > 100
  expect follow(catalog.web, catalog.scenes, Notebook(), "flood", "budget", pins, today) == expected
}

test "a pin that's on hold gives every reason" {
  var notebook = Notebook()
  for word in ["ceiling", "system"] {
    notebook.strike(Link { from: :word(word), to: Stop.part(dike_id, "dike") })
  }

  notebook.set_aside(dike_id, :passed, day("2027-01-08"))
  (pin, rest) = (Pin(dike_id, flood, budget), Rest { reason: :passed, since: day("2027-01-08") })
  expect standing(notebook, pin) == :on_hold(Hold { rest, unreached: [budget] })
  expect standing(notebook, pin, today: "2027-01-09")
    == :on_hold(Hold { rest: none, unreached: [budget] })
}

test "a pin whose scene or part has left the catalog is on hold" {
  expect standing(Notebook(), Pin("gone", budget, flood))
    == :on_hold(Hold { rest: none, unreached: [budget, flood] })
  gone = Seat { ..flood, part: "gone" }
  expect standing(Notebook(), Pin(dike_id, budget, gone))
    == :on_hold(Hold { rest: none, unreached: [gone] })
}

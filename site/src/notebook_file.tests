import ./pins { Pin, Seat }
import ./rule_helpers { day }
import ./web { Link }

fn her_notebook() -> Notebook {
  (first, second) =
    (Seat { subject: "budget", part: "boat" }, Seat { subject: "flood", part: "sea" })
  pin = Pin("leaking-boat", first, second)
  var notebook = Notebook()
  notebook.strike(Link.between("flood", "rain"))
  notebook.set_aside("noahs-ark", :drawn, day("2027-02-20"))
  notebook.associate("gates", ["charity"])
  notebook.apply(:shortlist(:pin(pin, "flood", 1000)))
  notebook.apply(:shortlist(:write(pin, :label("boat"), "City budget")))
  notebook.apply(:shortlist(:write(pin, :caption, "Déjà vu 🌊")))
  notebook
}

const strike = `{"from":{"word":"flood"},"to":{"word":"rain"}}`

// She may keep a file for years, so this text has to go on reading.
const saved_earlier = `{"kind":"Visual Metaphor Finder notebook","notebook":{"struck":[`
  + strike
  + `],"rests":{"noahs-ark":{"reason":"drawn","since":"2027-02-20"}},"own":{"gates":["charity"]},`
  + `"shortlist":{"entries":[[{"scene":"leaking-boat","pair":{"one":"budget","other":"flood"},`
  + `"one_part":"boat","other_part":"sea"},{"turn":1000,"lead":"flood","words":{"texts":`
  + `[[{"label":"boat"},"City budget"],["caption","Déjà vu 🌊"]]}}]],`
  + `"last_turns":[[{"one":"budget","other":"flood"},1000]]}}}`

test "a file gives back her notebook, even a blank one" {
  expect notebook_in_file(saved_earlier) == her_notebook()
  notebook = each(her_notebook(), Notebook())
  expect notebook_in_file(file_text(notebook)) == notebook
}

test "other JSON is refused, and so is a file that's cut short anywhere" {
  for text in [`{}`, `{"name":"holiday"}`, `[]`, `null`, `{"notebook":{}}`, saved_earlier + "x"] {
    expect notebook_in_file(text) is none
  }

  for length in 0..saved_earlier.char_count() {
    expect notebook_in_file(saved_earlier.first_chars(length)) is none
  }
}

test "a file is refused whole if it has anything that this page couldn't have saved" {
  (good, bad) = each(
    ("Metaphor Finder", "Recipe Finder"),
    (`"struck"`, `"stuck"`),
    (`"texts"`, `"tests"`),
    (`"drawn"`, `"lost"`),
    ("02-20", "02-30"),
    (strike, "{strike},{strike}"),
    (`"charity"`, `"charity","charity"`),
    (`"gates":`, `"gates":["fence"],"gates":`),
    (`["charity"]`, `[]`),
    (`"one":"budget"`, `"one":"flood"`),
    (`"one":"budget"`, `"one":"tax"`),
    (`"one_part":"boat"`, `"one_part":"sea"`),
    ("City budget", "w".repeat(31)),
    ("Déjà vu 🌊", "w".repeat(141)),
    (":1000", ":{Int.max_value()}"),
    (",1000", ",{Int.max_value()}"),
  )
  expect notebook_in_file(saved_earlier.replace(good, bad)) is none
}

test "the longest of labels and captions are accepted" {
  text = saved_earlier.replace("City budget", "🌊".repeat(30)).replace("Déjà vu ", "🌊".repeat(139))
  expect notebook_in_file(text) is not none
}

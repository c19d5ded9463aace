// Reads the text files in catalog/. This runs when the page is built, so a mistake in one of those
// files panics, and stops the build.
import ./scenes { Kind, Part, Scene }
import ./subjects { Vocabulary }
import ./web { Link, Stop, Web }

pub data Catalog { scenes: List<Scene>, vocabulary: Vocabulary, web: Web }

// A line of `words` or `general` is a word and those that it's linked to, as in "rain: cloud, mud".
// The words that begin the lines of `general` are the very general ones. A line of `synonyms` is a
// word and its other names.
pub fn read_catalog(words: Str, general: Str, synonyms: Str, shelves: [(Kind, Str)]) -> Catalog {
  var scenes = List<Scene>(), links = Set<Link>()
  for line in entries(words) + entries(general) { read_links(line, edit links) }
  for (kind, text) in shelves {
    for block in text.split_text("\n\n") { scenes.push(read_scene(kind, block, edit links)) }
  }

  known = Set.of(links.filter_map(link => link.from.word_text()))
  vague = Set.of(entries(general).map(line => Stop.word(line.cut(':').0)))
  vocabulary = Vocabulary { words: known.keys().sorted(), synonyms: read_synonyms(synonyms) }
  Catalog { scenes, vocabulary, web: Web { links: links.keys(), general: vague } }
}

fn entries(text: Str) -> List<Str> {
  text.lines().filter(line => not line.is_blank() and not line.starts_with("#"))
}

fn fields(line: Str, separator: Str) -> List<Str> {
  line.split_text(separator).map(it => it.trim())
}

fn read_links(line: Str, edit links: Set<Link>) {
  [word, others] = fields(line, ":") else panic("expected a word and its links: {line}")
  for other in fields(others, ",") {
    links.add(Link.between(word, other))
    links.add(Link.between(other, word))
  }
}

fn read_synonyms(text: Str) -> Map<Text, Text> {
  var synonyms = Map<Text, Text>()
  for line in entries(text) {
    [word, names] = fields(line, ":") else panic("expected a word and its synonyms: {line}")
    for name in fields(names, ",") { synonyms[name] = word }
  }

  synonyms
}

// A scene's first line is "id | title | gist". Each of the others is "part | x y | word, word",
// with the words that call that part to mind.
fn read_scene(kind: Kind, block: Str, edit links: Set<Link>) -> Scene {
  lines = entries(block)
  [id, title, gist] = fields(lines[0], "|") else panic("expected a scene: {lines[0]}")
  var scene = Scene { id, kind, title, gist, parts: [] }
  for line in lines[1..] {
    [name, point, cues] = fields(line, "|") else panic("expected a part: {line}")
    [x, y] = fields(point, " ").filter_map(it => it.to_int()) else panic("expected a point: {line}")
    part = Part { name, x, y }
    for cue in fields(cues, ",") { links.add(Link { from: :word(cue), to: scene.stop(part) }) }
    scene.parts.push(part)
  }

  scene
}

test "words are linked both ways and once, and a part is only led to" {
  boat = "boat | A boat | It floats.\nhull | 10 20 | rain\n"
  catalog =
    read_catalog("# Wet\nrain: mud\nmud: rain\n", "thing: mud", "mud: muck", [(Kind.fable, boat)])
  expect catalog.vocabulary.words == ["mud", "rain", "thing"]
  expect catalog.vocabulary.subject_for("muck") == "mud"
  expect catalog.web.general.keys() == [Stop.word("thing")]
  expect catalog.web.links == [
    Link.between("rain", "mud"),
    Link.between("mud", "rain"),
    Link.between("thing", "mud"),
    Link.between("mud", "thing"),
    Link { from: :word("rain"), to: :part("boat", "hull") },
  ]
  hull = Part { name: "hull", x: 10, y: 20 }
  expect catalog.scenes
    == [Scene { id: "boat", kind: :fable, title: "A boat", gist: "It floats.", parts: [hull] }]
}

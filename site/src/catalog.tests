import ./drawings
import ./notebook { Notebook }
import ./rule_helpers { day }
import ./search { Brief, find }

test "a budget and a flood suggest bailing out a leaking boat" {
  brief = Brief { first: "budget", second: "flood", reach: 3 }
  best = find(catalog.web, catalog.scenes, Notebook(), brief, day("2027-01-08"))[0]
  expect best.scene.title == "Bailing out a leaking boat"
}

test "every scene has an id of its own, and at least three different parts" {
  expect Set.of(catalog.scenes.map(scene => scene.id)).size == catalog.scenes.size
  for scene in catalog.scenes {
    expect Set.of(scene.parts.map(part => part.name)).size == scene.parts.size >= 3
  }
}

test "every word is linked to some other word, and none to itself" {
  expect not catalog.web.links.any(link => link.from == link.to)
  linked = Set.of(catalog.web.links.filter_map(link => link.to.word_text()))
  expect catalog.vocabulary.words.filter(word => not linked.has(word)) == []
}

test "every link between words runs both ways, and none leads out of a part" {
  links = Set.of(catalog.web.links)
  for link in links {
    expect link.from is :word(_)
    expect link.to is :part(_, _) or links.has(link.reversed())
  }
}

test "every part has a drawing that can take a wash, and a point on the sheet for its label" {
  for scene in catalog.scenes {
    for part in scene.parts {
      expect drawings.shapes_of(scene, part).any(shape => shape.paint == :wash)
      expect 0 < part.x < 320 and 0 < part.y < 200
    }
  }
}

test "every word can be typed, and every synonym leads to its word" {
  vocabulary = catalog.vocabulary
  for word in vocabulary.words { expect vocabulary.subject_for(word) == word }
  for name, word in vocabulary.synonyms {
    expect vocabulary.subject_for(name) == word and vocabulary.words.has(word)
  }
}

test "every word is found with its spaces and hyphens swapped or left out" {
  for word in catalog.vocabulary.words {
    for gap in [" ", "-", ""] {
      expect catalog.vocabulary.subject_for(word.replace("-", " ").replace(" ", gap)) == word
    }
  }
}

expect headlines.all(word => catalog.vocabulary.words.has(word))
expect Set.of(headlines).size == headlines.size

// A pin's sketch has room for two labels besides the subjects'.
expect catalog.scenes.all(scene => scene.parts.size <= 4)

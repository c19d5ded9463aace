const sample = Vocabulary {
  words: ["budget", "car", "carbon tax", "economy", "new", "news", "prices", "tax", "taxpayer"],
  synonyms: Map.of_pairs([(Text("levy"), Text("tax"))]),
}

test "case, accents, spaces and an article make no difference" {
  expect sample.subject_for("  The  BUDGÉT ") == "budget"
  expect sample.subject_for("A Bus  Lane") == "bus lane"
  expect sample.subject_for("the") == "the" and sample.subject_for(" ") == ""
}

test "a plural, a singular or a synonym finds the known word" {
  typed = ["budgets", "price", "taxes", "economies", "news", "levies", "cares"]
  expect typed.map(it => sample.subject_for(it))
    == ["budget", "prices", "tax", "economy", "news", "tax", "cares"]
}

test "spaces and hyphens are overlooked, but only when nothing else matches" {
  typed = ["tax payer", "Carbon-Tax", "carbontax", "tax - payer", "tax\u{2011}payer", "tax payers"]
  expect typed.map(it => sample.subject_for(it))
    == ["taxpayer", "carbon tax", "carbon tax", "taxpayer", "taxpayer", "tax payers"]
  wider = Vocabulary { ..sample, words: sample.words + ["tax payers", "carbontax"] }
  expect wider.subject_for("tax payer") == "tax payers"
  expect wider.subject_for("carbontax") == "carbontax"
}

test "a blank is never taken for a word" {
  expect Vocabulary { ..sample, words: ["-", "s"] }.subject_for(" ") == ""
}

test "a subject that's read again from the address is the same subject" (typed: Text) {
  subject = sample.subject_for(typed)
  expect sample.subject_for(subject) == subject
}

// The claims allow for tidying a subject again, so this is to see that doing so changes nothing.
test "what the page writes in the address reads back the same" (typed: Text) {
  subject = sample.read(Subject { word: typed })
  expect sample.read(subject) == subject
  hers = Vocabulary { ..sample, words: sample.words + [tidy(typed)], own: [tidy(typed)] }
  kept = hers.read(Subject { word: typed })
  expect kept.word == tidy(typed) and sample.read(kept) == kept
}

test "suggestions begin with the likeliest" {
  expect sample.suggestions("Tax") == ["tax", "taxpayer", "carbon tax"]
  expect sample.suggestions("levy") == ["tax"] and sample.suggestions("").is_empty()
  expect sample.near("new car levy rise") == ["new", "car", "tax"]
}

import ./rule_helpers { blanks, day, notebook_with_words, wordings }
import ./words { Spot }

test "a load's notice mentions a pin's words only where there are two real wordings" {
  for spot in [Spot.caption, Spot.label("leak")] {
    for hers in wordings {
      for filed in wordings {
        file = notebook_with_words(spot, filed)
        var loaded = notebook_with_words(spot, hers)
        loaded.apply(:load(file))
        expect load_notice(file, loaded, day("2027-03-01")).contains("differently")
          == (not blanks.has(hers) and not blanks.has(filed) and hers != filed)
      }
    }
  }
}

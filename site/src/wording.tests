import ./notebook { day }
import ./words { Spot }

const pin = Pin(
  "leaking-boat",
  Seat { subject: "budget", part: "leak" },
  Seat { subject: "flood", part: "sea" },
)

const blanks: List<Text> = ["", " ", "  ", "\u{a0}\u{3000}"]
const texts: List<Text> = blanks + ["One", " Two "]

fn worded(spot: Spot, text: Text) -> Notebook {
  var notebook = Notebook()
  notebook.apply(:shortlist(:pin(pin, "budget", 0)))
  notebook.apply(:shortlist(:write(pin, spot, text)))
  notebook
}

test "a load or an Undo fills in just what's blank, and only two real wordings get a mention" {
  for spot in [Spot.caption, Spot.label("leak")] {
    for hers in texts {
      for filed in texts {
        file = worded(spot, filed)
        var loaded = worded(spot, hers), undone = worded(spot, hers)
        loaded.apply(:load(file))
        undone.apply(:shortlist(:put_back(file.shortlist.entries)))
        for notebook in [loaded, undone] {
          text = notebook.shortlist.words_on(pin).at(spot)
          expect text == if blanks.has(hers) and filed != "" { filed } else { hers }
        }

        expect load_notice(file, loaded, day("2027-03-01")).contains("differently")
          == (not blanks.has(hers) and not blanks.has(filed) and hers != filed)
      }
    }
  }
}

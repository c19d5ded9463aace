// The links of her own that one Undo would put back.

pub data Removal { subject: Text, words: List<Text> }

// Takes in the removal whose notice is still showing, if that was from the same subject. `linked`
// has the subject's words from just before this one, so a word that she has added again is left
// out.
pub fn Removal.after(self, earlier: Removal?, linked: [Text]) -> Removal {
  claim result.subject == @subject
  claim every word: Text {
    result.words.has(word)
      == (@words.has(word)
        or (earlier is some(it)
          and it.subject == @subject
          and it.words.has(word)
          and not linked.has(word)))
  }

  some(other) = earlier else return self
  if other.subject != @subject { return self }

  // Backspace works from the end, so this is the order that the chips were in.
  Removal { ..self, words: @words + other.words.filter(word => not linked.has(word)) }
}

// The links of her own that one Undo would put back.
import ./merging { has_word }
import ./notebook { Notebook }
import ./web { Link }

pub data Removal { subject: Text, words: List<Text> }

// Takes in the removal whose notice is still showing, if that was from the same subject. `linked`
// has the subject's words from just before this one, so a word that she has added again is left
// out.
pub fn Removal.after(self, earlier: Removal?, linked: [Text]) -> Removal {
  claim result.subject == @subject
  claim every word: Text {
    result.words.has(word)
      == (@words.has(word)
        or (earlier is some(it)
          and it.subject == @subject
          and it.words.has(word)
          and not linked.has(word)))
  }

  some(other) = earlier else return self
  if other.subject != @subject { return self }

  // Backspace works from the end, so this is the order that the chips were in.
  Removal { ..self, words: @words + other.words.filter(word => not linked.has(word)) }
}

// She removes some of a subject's links, adds some, removes some more and presses Undo. She then
// has just what she began with and what she added, and no strike has changed.
pub proof fn undo_loses_nothing(
  start: Notebook,
  subject: Text,
  first: List<Text>,
  added: List<Text>,
  second: List<Text>,
) {
  require every word in first { has_word(start.own, subject, word) }
  require every word in second { has_word(start.own, subject, word) or added.has(word) }

  spec end = after_undo(start, subject, first, added, second)
  claim every other: Text, word: Text {
    has_word(end.own, other, word)
      == (has_word(start.own, other, word) or (other == subject and added.has(word)))
  }

  claim every link: Link { end.has_struck(link) == start.has_struck(link) }
}

// Only the proof above calls this. It isn't a spec function, since those can't assume that `apply`
// returns.
fn after_undo(
  start: Notebook,
  subject: Text,
  first: List<Text>,
  added: List<Text>,
  second: List<Text>,
) -> Notebook {
  var notebook = start
  notebook.apply(:dissociate(subject, first))
  notebook.apply(:associate(subject, added))
  earlier = Removal { subject, words: first }
  both = Removal { subject, words: second }.after(earlier, notebook.words_for(subject))
  notebook.apply(:dissociate(subject, second))
  notebook.apply(:associate(both.subject, both.words))
  notebook
}

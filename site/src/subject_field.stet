import widgets/combobox { Combobox }
import ./desk
import ./subjects

// A known word counts as soon as it's typed. Any other waits for Enter, or for the focus to leave,
// so that the results don't vanish in the middle of a word.
pub view SubjectField(label: Str, edit subject: Text, ...span) {
  var draft: Text? = none
  live text = @draft else @subject

  fn retype(typed: Text) {
    word = desk.vocabulary.subject_for(typed)
    if desk.vocabulary.words.has(word) { @subject = word }
    @draft = typed
  }

  fn settle(typed: Text) {
    @subject = desk.vocabulary.subject_for(typed)
    @draft = none
  }

  <span ...>
    <Combobox
      aria-label={label}
      placeholder="a subject"
      maxlength={subjects.max_length}
      spellcheck="false"
      text={@text}
      options={desk.vocabulary.suggestions(@text)}
      no_options=""
      on.input={retype(value)}
      on.pick={settle(value)}
      on.keydown.enter={settle(@text)}
      on.blur={settle(@text)}
    >
      view row(word) { {word} }
    </Combobox>
  </span>
}

import widgets/combobox { Combobox }
import ./catalog { catalog }
import ./subjects { subject_for, suggestions }

// A known word counts as soon as it's typed. Any other waits for Enter, or for the focus to leave,
// so that the results don't vanish in the middle of a word.
pub view SubjectField(label: Str, edit subject: Text, ...span) {
  var draft: Text? = none
  live text = @draft else @subject

  fn retype(typed: Text) {
    word = subject_for(typed, catalog.words)
    if catalog.words.has(word) { @subject = word }
    @draft = typed
  }

  fn settle(typed: Text) {
    @subject = subject_for(typed, catalog.words)
    @draft = none
  }

  <span ...>
    <Combobox
      aria-label={label}
      placeholder="a subject"
      maxlength={subjects.max_length}
      spellcheck="false"
      text={@text}
      options={suggestions(@text, catalog.words)}
      no_options=""
      on.input={retype(value)}
      on.pick={settle(value)}
      on.keydown.enter={settle(@text)}
      on.blur={settle(@text)}
    >
      view row(word) { {word} }
    </Combobox>
  </span>
}

import widgets/combobox { Combobox }
import ./desk
import ./subjects { Subject }

// What's in the field while she edits it, and the subject that it had before.
data Draft { text: Text, began_as: Subject }

// The page isn't told of a release that comes in a menu, a select's list or a drag.
const press_ends: List<Str> = ["mouseup", "contextmenu", "change", "dragend", "keydown"]

// A known word counts as soon as it's typed. Any other waits for Enter, or for the focus to leave,
// so that the results don't vanish in the middle of a word.
pub view SubjectField(label: Str, subject: Subject, on.change: Subject, ...span) {
  var draft: Draft? = none
  live text = @draft?.text else subject.word
  live began_as = @draft?.began_as else subject

  // An edit that ends as it began mustn't turn a kept subject into another word.
  fn meaning(typed: Str) -> Subject {
    kept = [subject, @began_as].first_where(it => it.is_kept_as(typed))
    kept else desk.vocabulary.read(Subject { word: typed })
  }

  fn retype(typed: Text) {
    meant = meaning(typed)
    @draft = Draft { text: typed, began_as: @began_as }
    if meant.is_kept_as(typed) or desk.vocabulary.words.has(meant.word) { on.change(meant) }
  }

  fn settle(typed: Text) {
    on.change(meaning(typed))
    @draft = none
  }

  // Without a draft, the field shows the web's word, and entering that would end the offer.
  fn finish() {
    if @draft is not none { settle(@text) }
  }

  // Settling can open her own links, which would move what she's pressing from under the pointer.
  action leave() {
    skip if running

    is_pressing = not Window.find(":active", "id").is_empty()
    if is_pressing and @draft is not none { await Window.wait_for(press_ends) }
    finish()
  }

  <span ...>
    <Combobox
      aria-label={label}
      placeholder="a subject"
      maxlength={subjects.max_length}
      spellcheck="false"
      text={@text}
      options={desk.vocabulary.suggestions(@text)}
      no_options=""
      on.input={retype(value)}
      on.pick={settle(value)}
      on.keydown.enter={finish()}
      on.blur={leave()}
    >
      view row(word) { {word} }
    </Combobox>
  </span>
}

pub view KeepOffer(subject: Subject, on.keep, ...div) {
  <div class="offer" role="status" tabindex="-1" ...>
    if subject.offer() is some(typed) {
      <p>
        <span>"“{typed}” is taken for " <b>{subject.word}</b> "."</span>
        <button class="small" on.click={on.keep()}>"Keep “{typed}”"</button>
      </p>
    }
  </div>
}

// The fields in which she words a pin. Each key that she presses is saved.
import ./desk
import ./editing { fitted }
import ./rough { Rough }
import ./words { Spot }

pub view WordFields(rough: Rough) {
  <div class="words" role="group" aria-label="Your words">
    <LabelField class="first" rough={rough} part={rough.first.part} blank={rough.first.subject}/>
    <LabelField class="second" rough={rough} part={rough.second.part} blank={rough.second.subject}/>
    for part in rough.other_parts() { <LabelField rough={rough} part={part} blank="No label"/> }
    <label>
      <span>"Caption"</span>
      <WordField aria-label="Caption" placeholder="No caption" rough={rough} spot={:caption}/>
    </label>
  </div>
}

view LabelField(rough: Rough, part: Text, blank: Str, ...label) {
  <label ...>
    <span>"The {part}"</span>
    <WordField
      aria-label="Label for the {part}"
      placeholder={blank}
      rough={rough}
      spot={:label(part)}
    />
  </label>
}

view WordField(rough: Rough, spot: Spot, ...input) {
  live text = rough.words.at(spot)

  fn retype(typed: Str, event: TextEvent) {
    (_, caret) = event.selection else panic("a text field reports its selection")
    desk.write(rough.pin, spot, fitted(@text, typed, caret, spot.limit()))
  }

  // Taking a key back afterward would come to the same, but would end the browser's own Undo.
  fn refuse_if_full(event: TextEvent) {
    only_adds = event.input_type is "insertText" | "insertFromPaste"
      and event.selection is some((start, end))
      and start == end
    if only_adds and @text.char_count() >= spot.limit() { event.prevent_default() }
  }

  // There's no maxlength, since the browser counts an emoji as two.
  <input
    autocomplete="off"
    value={@text}
    on.beforeinput={refuse_if_full(event)}
    on.input={retype(value, event)}
    ...
  />
}

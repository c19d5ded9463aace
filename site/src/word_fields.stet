// The fields in which she words a pin. Each key that she presses is saved.
import ./desk
import ./rough { Rough }
import ./words { Spot, fitted }

pub view WordFields(rough: Rough) {
  <div class="words" role="group" aria-label="Your words">
    <LabelField class="first" rough={rough} part={rough.first.part} blank={rough.first.subject}/>
    <LabelField class="second" rough={rough} part={rough.second.part} blank={rough.second.subject}/>
    for part in rough.other_parts() { <LabelField rough={rough} part={part} blank="No label"/> }
    <label>
      <span>"Caption"</span>
      <WordField aria-label="Caption" placeholder="No caption" rough={rough} spot={:caption}/>
    </label>
  </div>
}

view LabelField(rough: Rough, part: Text, blank: Str, ...label) {
  <label ...>
    <span>"The {part}"</span>
    <WordField
      aria-label="Label for the {part}"
      placeholder={blank}
      rough={rough}
      spot={:label(part)}
    />
  </label>
}

view WordField(rough: Rough, spot: Spot, ...input) {
  live text = rough.words.at(spot)

  // The browser counts an emoji as two, so its own limit is only used once the field is full.
  <input
    autocomplete="off"
    maxlength={if @text.char_count() >= spot.limit() { some(spot.limit()) } else { none }}
    value={@text}
    on.input={desk.write(rough.pin, spot, fitted(@text, value, spot.limit()))}
    ...
  />
}

// The sentence in which she names her two subjects, and the controls that go with it.
import icons { Icon }
import random
import ./catalog { catalog, headlines }
import ./desk
import ./own_links { OwnLinks }
import ./search { Brief }
import ./subject_field { KeepOffer, SubjectField }
import ./subjects { Subject }

const enough_scenes = 3

// `brief` has the words of `first` and `second`.
pub view BriefForm(
  brief: Brief,
  first: Subject,
  second: Subject,
  edit is_linking: Bool,
  on.first: Subject,
  on.second: Subject,
) {
  // A subject that isn't in the catalog has no links but hers, so those are always shown.
  fn shows_links(subject: Str) -> Bool {
    not subject.is_empty() and (@is_linking or not catalog.vocabulary.words.has(subject))
  }

  // Not every pair has scenes in common, so this keeps the best so far until one has enough.
  fn surprise() {
    var rng = random.new(Random.bytes(8).load_le64(0)), most = -1
    words = rng.sample(headlines, headlines.size)
    for at in 1..words.size {
      pair = Brief { ..brief, first: words[at - 1], second: words[at] }
      count = desk.metaphors_for(pair).size
      if count > most {
        most = count
        on.first(Subject { word: pair.first })
        on.second(Subject { word: pair.second })
      }

      if most >= enough_scenes { return }
    }
  }

  <section class="brief" aria-label="Subjects">
    <div class="sentence">
      <span>"Draw something about"</span>
      <SubjectField
        class="field first"
        label="First subject"
        subject={first}
        on.change={on.first(value)}
      />
      <span class="and">"and"</span>
      <SubjectField
        class="field second"
        label="Second subject"
        subject={second}
        on.change={on.second(value)}
      />
      // These come after both fields, so that Tab still goes from one field to the other.
      <KeepOffer class="first" subject={first} on.keep={on.first(first.kept())}/>
      <KeepOffer class="second" subject={second} on.keep={on.second(second.kept())}/>
    </div>
    <div class="tools">
      <button class="ghost small" on.click={surprise()}>
        <Icon name={icons.dices}/>"Surprise me"
      </button>
      <button
        class="ghost small"
        aria-pressed={@is_linking}
        on.click={@is_linking = not @is_linking}
      >
        <Icon name={icons.link}/>
        "Add your own links"
      </button>
    </div>
    <div class="linking">
      if shows_links(brief.first) {
        <OwnLinks
          key={brief.first}
          class="first"
          subject={brief.first}
          on.replace={on.first(Subject { word: value })}
        />
      }
      if shows_links(brief.second) and brief.second != brief.first {
        <OwnLinks
          key={brief.second}
          class="second"
          subject={brief.second}
          on.replace={on.second(Subject { word: value })}
        />
      }
    </div>
  </section>
}

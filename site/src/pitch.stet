// A pair's pitch sheet, to print or to copy. It follows her notebook for as long as it's open.
import browser
import icons { Icon }
import widgets/dialog { Dialog }
import ./catalog { scene_title }
import ./copying
import ./rough { Pitched }
import ./sketch { WordedSketch }
import ./wording { chain_text, nothing_to_pitch, pitch_text }

const roughs_a_sheet = 4

// `name` names the pair of subjects.
pub view PitchSheet(name: Str, roughs: [Pitched], on.close) {
  live sheets = roughs.size.ceil_div(roughs_a_sheet)

  <Dialog class="pitch" aria-label="Pitch sheet for {name}" on.close={on.close()}>
    <div class="controls">
      <h2>"Pitch sheet"</h2>
      if not roughs.is_empty() {
        <button on.click={copying.copy_text(pitch_text(name, roughs), "pitch sheet", "is")}>
          <Icon name={icons.clipboard}/>"Copy as text"
        </button>
        <button class="primary" on.click={Window.print()}>
          <Icon name={icons.printer}/>"Print"
        </button>
      }
      <button class="ghost icon" aria-label="Close" on.click={on.close()}>
        <Icon name={icons.x}/>
      </button>
    </div>
    if roughs.is_empty() { <p role="status">{nothing_to_pitch}</p> }
    for at, four in roughs.chunks(roughs_a_sheet) key at {
      <section class="paper">
        <p class="running-head"><b>{name}</b><span>"Sheet {at + 1} of {@sheets}"</span></p>
        for pitched in four { <PitchedRough pitched={pitched}/> }
      </section>
    }
  </Dialog>
}

view PitchedRough(pitched: Pitched) {
  <article class="rough">
    <h3>"{pitched.number}. {scene_title(pitched.rough.pin.scene)}"</h3>
    <WordedSketch rough={pitched.rough}/>
    <p class="trail first">{chain_text(pitched.rough.first.subject, pitched.casting.first)}</p>
    <p class="trail second">{chain_text(pitched.rough.second.subject, pitched.casting.second)}</p>
  </article>
}

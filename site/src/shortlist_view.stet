// All her pins, by pair of subjects.
import icons { Icon }
import ./catalog { scene_title }
import ./chain_view { BothChains }
import ./desk
import ./pins { Pair }
import ./pitch { PitchSheet }
import ./rest_buttons { SetAside }
import ./rough { Rough }
import ./sketch { WordedSketch }
import ./word_fields { WordFields }
import ./wording { hold_reasons, nothing_to_pitch, seats_name }

pub view ShortlistView() {
  live pairs = desk.shortlist.pairs()

  <div class="shortlist" tabindex="-1">
    for pair in @pairs key pair { <PairPins pair={pair}/> }
    if @pairs.is_empty() {
      <div class="no-results">
        <h2>"Nothing is pinned yet"</h2>
        <p>"Press Pin on a card or an open sketch, and that rough will wait for you here."</p>
      </div>
    }
  </div>
}

view PairPins(pair: Pair) {
  var is_pitching = false
  live pins = desk.shortlist.pins_of(pair)
  live subjects = desk.shortlist.subjects_of(pair)
  live name = "{@subjects.0} and {@subjects.1}"
  live standings = desk.standings_of(@subjects.0, @subjects.1, @pins)
  live roughs = rough.roughs_of(desk.shortlist, @subjects, @pins, @standings)
  live pitched = rough.pitched(@roughs)

  <section class="pair" aria-label={@name} tabindex="-1">
    <header>
      <h2><b class="first">{@subjects.0}</b> " and " <b class="second">{@subjects.1}</b></h2>
      <button class="ghost small" aria-label="Unpin all for {@name}" on.click={desk.unpin(@pins)}>
        <Icon name={icons.pin_off}/>"Unpin all"
      </button>
      if @pitched.is_empty() {
        <p class="muted" role="status">{nothing_to_pitch}</p>
      } else {
        <button class="primary" aria-label="Pitch sheet for {@name}" on.click={@is_pitching = true}>
          <Icon name={icons.printer}/>"Pitch sheet"
        </button>
      }
    </header>
    <div class="cards">
      for each_rough in @roughs {
        number = @pitched.first_where(it => it.rough.pin == each_rough.pin)?.number
        <PinCard rough={each_rough} number={number}/>
      }
    </div>
    if @is_pitching {
      <PitchSheet name={@name} roughs={@pitched} on.close={@is_pitching = false}/>
    }
  </section>
}

// `number` is the one that it has on the pitch sheet.
view PinCard(rough: Rough, number: Int?) {
  live title = scene_title(rough.pin.scene)
  live cast = seats_name(rough.first, rough.second)

  <article class="metaphor pin" class.held={number is none} aria-label={@title} tabindex="-1">
    <WordedSketch rough={rough}/>
    <header>
      <p class="facts">
        if number is some(it) { "Rough {it}" } else { "On hold" }
      </p>
      <h3>{@title}</h3>
      <p class="gist">{@cast}</p>
    </header>
    <WordFields rough={rough}/>
    match rough.standing {
      :ready(casting) => <BothChains
        first={rough.first.subject}
        second={rough.second.subject}
        casting={casting}
        brief={none}
      />
      :on_hold(hold) => <div class="hold">
        for reason in hold_reasons(hold, desk.today) { <p>{reason}</p> }
      </div>
    }
    <footer>
      if rough.scene() is some(scene) { <SetAside scene={scene} reason={:drawn}/> }
      <button
        class="ghost small unpin"
        aria-label="Unpin {@title}, with {@cast}"
        on.click={desk.unpin([rough.pin])}
      >
        <Icon name={icons.pin_off}/>"Unpin"
      </button>
    </footer>
  </article>
}

import icons { Icon }
import ./casting { Casting }
import ./desk
import ./pins { Pin, Seat }
import ./scenes { Scene }
import ./search { Brief }

fn pin_of(brief: Brief, scene: Scene, casting: Casting) -> Pin {
  first = Seat { subject: brief.first, part: casting.first.part.name }
  Pin(scene.id, first, Seat { subject: brief.second, part: casting.second.part.name })
}

// Pins a result as it's cast, or unpins it.
pub view PinButton(brief: Brief, scene: Scene, casting: Casting, ...button) {
  live pin = pin_of(brief, scene, casting)
  live is_pinned = desk.shortlist.entries.has(@pin)

  <button
    class="pin-button"
    aria-label="Pin: {scene.title}"
    aria-pressed={@is_pinned}
    on.click={if @is_pinned { desk.unpin([@pin]) } else { desk.pin(@pin, brief.first) }}
    ...
  >
    <Icon name={icons.pin}/>
    if @is_pinned { "Pinned" } else { "Pin" }
  </button>
}

// Shows that a result is pinned, where there's no room for the button.
pub view PinMark(brief: Brief, scene: Scene, casting: Casting) {
  if desk.shortlist.entries.has(pin_of(brief, scene, casting)) {
    <span class="pin-mark" role="img" aria-label="Pinned"><Icon name={icons.pin}/></span>
  }
}

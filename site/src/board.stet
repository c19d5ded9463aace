// The drawing board: one scene at full size, with every way to cast the subjects in it.
import browser
import icons { Icon }
import page
import widgets/dialog { Dialog }
import ./casting { Casting }
import ./chain_view { BothChains }
import ./copying
import ./pin_button { PinButton, PinMark }
import ./rest_buttons { SetAside }
import ./search { Brief, Metaphor }
import ./sketch { LabeledSketch, picture_height, picture_width }
import ./wording { casting_name, casting_length, notes }

fn parts_of(casting: Casting) -> (Text, Text) {
  (casting.first.part.name, casting.second.part.name)
}

pub view Board(brief: Brief, metaphor: Metaphor, on.close) {
  // A strike can change a casting's chains or rule it out, so only the choice of parts is kept.
  var chosen: (Text, Text)? = none
  live casting = metaphor.castings.first_where(it => @chosen == parts_of(it)) else metaphor.best()
  live scene = metaphor.scene

  // board.css sizes the picture by these heights, which change as words wrap.
  var notices_height = 0.0
  var header_height = 0.0
  var footer_height = 0.0

  <Measure selector=".toasts:has(.toast)" height={edit @notices_height}/>
  <Measure selector=".board > header" height={edit @header_height}/>
  <Measure selector=".board > footer" height={edit @footer_height}/>
  <Dialog
    class="board"
    style.--notices="{@notices_height}px"
    style.--header="{@header_height}px"
    style.--footer="{@footer_height}px"
    style.--picture-width={picture_width}
    style.--picture-height={picture_height}
    aria-label={@scene.title}
    on.close={on.close()}
  >
    <header>
      <div>
        <h2>{@scene.title}</h2>
        <p class="gist">{@scene.gist}</p>
      </div>
      <button class="ghost icon" aria-label="Close" on.click={on.close()}>
        <Icon name={icons.x}/>
      </button>
    </header>
    <div class="easel">
      <LabeledSketch scene={@scene} brief={brief} casting={@casting}/>
      <div class="workings" tabindex="-1">
        <BothChains first={brief.first} second={brief.second} casting={@casting} brief={brief}/>
        <fieldset>
          <legend class="facts">
            {metaphor.castings.size.with_noun("way", "ways")} " to cast it"
          </legend>
          for way in metaphor.castings key parts_of(way) {
            <label>
              <input
                type="radio"
                name="casting"
                aria-label={casting_name(brief, way)}
                checked={way == @casting}
                on.change={@chosen = parts_of(way)}
              />
              <span class="parts">
                <b class="first">{way.first.part.name}</b>
                " and "
                <b class="second">{way.second.part.name}</b>
              </span>
              <PinMark brief={brief} scene={@scene} casting={way}/>
              <small>{casting_length(way)}</small>
            </label>
          }
        </fieldset>
      </div>
    </div>
    <footer>
      <SetAside scene={@scene} reason={:drawn}/>
      <PinButton class="end" brief={brief} scene={@scene} casting={@casting}/>
      <button on.click={copying.copy_text(notes(brief, @scene, @casting), "notes", "are")}>
        <Icon name={icons.clipboard}/>"Copy notes"
      </button>
      <button class="primary" on.click={Window.print()}>
        <Icon name={icons.printer}/>"Print the rough"
      </button>
    </footer>
  </Dialog>
}

// Draws nothing, and keeps `height` at an element's height in pixels, or at 0 while there's none.
view Measure(selector: Str, edit height: F64) {
  task follow {
    await page.watch_rect(selector, box => @height = box?.height else 0.0)
  }
}

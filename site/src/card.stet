import ./chain_view { BothChains }
import ./pin_button { PinButton }
import ./rest_buttons { SetAside }
import ./search { Brief, Metaphor }
import ./sketch { LabeledSketch }
import ./wording { casting_length }

pub view Card(rank: Int, brief: Brief, metaphor: Metaphor, on.open) {
  live scene = metaphor.scene

  <article class="metaphor" aria-label={@scene.title} tabindex="-1">
    // The keyboard has the Open button below, so the picture needn't be a second stop for it.
    <div class="picture" role="presentation" on.click={on.open()}>
      <LabeledSketch scene={@scene} brief={brief} casting={metaphor.best()}/>
    </div>
    <header>
      <p class="facts">"No. {rank} · {@scene.kind.label} · {casting_length(metaphor.best())}"</p>
      <div class="heading">
        <h3>{@scene.title}</h3>
        <PinButton class="small" brief={brief} scene={@scene} casting={metaphor.best()}/>
      </div>
      <p class="gist">{@scene.gist}</p>
    </header>
    <BothChains first={brief.first} second={brief.second} casting={metaphor.best()} brief={brief}/>
    <footer>
      <SetAside scene={@scene} reason={:drawn}/>
      <SetAside scene={@scene} reason={:passed}/>
      <button class="small open" aria-label="Open: {@scene.title}" on.click={on.open()}>
        if metaphor.castings.size == 1 { "Open" } else { "Open · {metaphor.castings.size} ways" }
      </button>
    </footer>
  </article>
}

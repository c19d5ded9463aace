import icons { Icon }
import ./chain_view { BothChains }
import ./desk
import ./notebook { Reason }
import ./scenes { Scene }
import ./search { Brief, Metaphor }
import ./sketch { LabeledSketch }

pub view Card(rank: Int, brief: Brief, metaphor: Metaphor) {
  live scene = metaphor.scene
  live links = metaphor.best().first.chain.size + metaphor.best().second.chain.size

  <article class="metaphor" aria-label={@scene.title} tabindex="-1">
    <LabeledSketch scene={@scene} brief={brief} casting={metaphor.best()}/>
    <header>
      <p class="facts">"No. {rank} · {@scene.kind.label} · {@links} links"</p>
      <h3>{@scene.title}</h3>
      <p class="gist">{@scene.gist}</p>
    </header>
    <BothChains brief={brief} casting={metaphor.best()}/>
    <footer>
      <SetAside scene={@scene} reason={:drawn}/>
      <SetAside scene={@scene} reason={:passed}/>
    </footer>
  </article>
}

pub view SetAside(scene: Scene, reason: Reason) {
  label = if reason == :drawn { "Drawn lately" } else { "Not today" }

  <button
    class="ghost small"
    aria-label="{label}: {scene.title}"
    on.click={desk.set_aside(scene, reason)}
  >
    <Icon name={if reason == :drawn { icons.pen_line } else { icons.eye_off }}/>
    {label}
  </button>
}

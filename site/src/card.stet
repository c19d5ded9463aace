import ./chain_view { BothChains }
import ./search { Brief, Metaphor }
import ./sketch { LabeledSketch }

pub view Card(rank: Int, brief: Brief, metaphor: Metaphor) {
  live scene = metaphor.scene
  live links = metaphor.best().first.chain.size + metaphor.best().second.chain.size

  <article class="metaphor" aria-label={@scene.title}>
    <LabeledSketch scene={@scene} brief={brief} casting={metaphor.best()}/>
    <header>
      <p class="facts">"No. {rank} · {@scene.kind.label} · {@links} links"</p>
      <h3>{@scene.title}</h3>
      <p class="gist">{@scene.gist}</p>
    </header>
    <BothChains brief={brief} casting={metaphor.best()}/>
  </article>
}

import ./card { Card }
import ./catalog { catalog }
import ./search { Brief, Metaphor }

const few = 4

pub view Sketches(brief: Brief, metaphors: [Metaphor], on.open: Text) {
  <p class="tally" role="status">
    <strong>"{metaphors.size} of {catalog.scenes.size} scenes"</strong>
    if metaphors.size == 1 { " touches both. " } else { " touch both. " }
    if metaphors.size > few {
      "Strike out any link that's too weak, until a few remain."
    } else {
      "Time to draw."
    }
  </p>
  <div class="cards" tabindex="-1">
    for i, metaphor in metaphors key metaphor.scene.id {
      <Card rank={i + 1} brief={brief} metaphor={metaphor} on.open={on.open(metaphor.scene.id)}/>
    }
  </div>
}

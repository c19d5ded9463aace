import ./card { Card }
import ./catalog { catalog }
import ./map { MapView }
import ./search { Brief, Metaphor }

const few = 4

// With more rows than this, the map's lines are too many to follow.
const map_rows = 12

pub view Results(brief: Brief, metaphors: [Metaphor], as_map: Bool, on.open: Text) {
  <p class="tally" role="status">
    <strong>"{metaphors.size} of {catalog.scenes.size} scenes"</strong>
    if metaphors.size == 1 { " touches both. " } else { " touch both. " }
    if metaphors.size <= few {
      "Time to draw."
    } else if as_map {
      if metaphors.size > map_rows { "These are the best {map_rows}. " }
      "The thicker a link, the more scenes use it."
    } else {
      "Strike out any link that's too weak, until a few remain."
    }
  </p>
  if as_map {
    <MapView brief={brief} metaphors={metaphors.first_items(map_rows)} on.open={on.open(value)}/>
  } else {
    <div class="cards" tabindex="-1">
      for i, metaphor in metaphors key metaphor.scene.id {
        <Card rank={i + 1} brief={brief} metaphor={metaphor} on.open={on.open(metaphor.scene.id)}/>
      }
    </div>
  }
}

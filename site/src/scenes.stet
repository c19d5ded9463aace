// A scene is something that a cartoonist can draw, and its parts are what she can put labels on.
import ./web { Stop }

pub table Kind | label: Str    | plural: Str {
  saying       | "Saying"      | "Sayings"
  fable        | "Fable"       | "Fables"
  stock        | "Stock scene" | "Stock scenes"
}

// `x` and `y` are where a label points to in the scene's sketch.
pub data Part { key name: Text, x: Int, y: Int }

// `gist` is what the scene says about whatever is put in it.
pub data Scene { key id: Text, kind: Kind, title: Text, gist: Text, parts: List<Part> }

pub fn Scene.stop(self, part: Part) -> Stop { :part(scene: @id, name: part.name) }

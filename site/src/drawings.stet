// The drawings in drawings/, which are read when the page is built.
//
// A line that isn't indented names a drawing: a prop, a scene's backdrop or a "scene/part". Each
// line under it is a shape, and may end with "@" and an SVG transform.
//
//     wash M0 0h9v9z     A Paint, and then an SVG path.
//     oval 5 5 3 2       A washed ellipse, by its center and its radii.
//     put cloud          The shapes of a prop that's named above.
import ./scenes { Part, Scene }

// The size of the sheet that each is drawn on.
pub const sheet_width = 320
pub const sheet_height = 200

// A wash is an outline that's filled with the color of its part, and ink is solid black.
pub type Paint = wash | line | dots | ink
pub data Shape { paint: Paint, path: Text, transform: Text }

type Drawings = Map<Text, List<Shape>>

const props_text: Str = embed "drawings/props.txt"
const fables_text: Str = embed "drawings/fables.txt"
const stock_text: Str = embed "drawings/stock.txt"
const sayings_text: Str = embed "drawings/sayings.txt"

const drawings = read_drawings([props_text, sayings_text, fables_text, stock_text].join("\n"))

pub fn backdrop(scene: Scene) -> [Shape] { drawings.get(scene.id) else [] }

pub fn shapes_of(scene: Scene, part: Part) -> [Shape] { drawings["{scene.id}/{part.name}"] }

fn read_drawings(text: Str) -> Drawings {
  var all = Drawings(), name = ""
  for line in text.lines() {
    if line.is_blank() or line.starts_with("#") { continue }
    if line.starts_with(" ") {
      shapes = read_shapes(line.trim(), all)
      all.get_or_insert(name, []).append(shapes)
    } else {
      name = line
    }
  }

  all
}

fn read_shapes(line: Str, props: Drawings) -> List<Shape> {
  (shape, placement) = line.cut_text(" @ ")
  (command, some(rest)) = shape.cut(' ') else panic("expected a shape: {line}")
  transform = placement else ""
  match command {
    "put" => props[rest].map(it => Shape { ..it, transform: "{transform} {it.transform}".trim() })
    "oval" => [Shape { paint: :wash, path: oval_path(rest), transform }]
    else => [
      Shape {
        paint: Paint.from_name(command) else panic("no such paint: {line}"),
        path: rest,
        transform,
      },
    ]
  }
}

fn oval_path(numbers: Str) -> Text {
  [x, y, width, height] = numbers.words().list() else panic("expected an oval: {numbers}")
  half = "a{width} {height} 0 0 0"
  "M{x} {y}m-{width} 0{half} {width} {height}{half} {width}-{height}{half}-{width}-{height}{half}-{width} {height}z"
}

test "a prop is moved as a whole, after its own shapes have been" {
  all = read_drawings(
    "# A note\nstick\n  line M0 0v9 @ rotate(5)\n\nden/roof\n  put stick @ scale(2)\n  ink M1 1z"
  )
  expect all["den/roof"] == [
    Shape { paint: :line, path: "M0 0v9", transform: "scale(2) rotate(5)" },
    Shape { paint: :ink, path: "M1 1z", transform: "" },
  ]
}

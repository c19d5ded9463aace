// Draws a scene, with each subject's part washed in its color and labeled.
import ./casting { Casting }
import ./drawings { Shape, backdrop, shapes_of, sheet_height, sheet_width }
import ./lettering { lines_of, text_width }
import ./rough { PartLabel, Rough }
import ./scenes { Part, Scene }
import ./search { Brief }
import ./wording { casting_name, labels_name }

// The labels sit in a band above the drawing, one in each half, so they can never overlap.
const band_height = 42
const left_label_x = 82
const right_label_x = sheet_width - left_label_x
const label_y = -20
const widest_label = 140.0

// A pin's other labels have a band below. That's room for two, and no scene has more parts to
// spare.
const lower_label_y = sheet_height + band_height / 2

// A drawing with its band above.
pub const picture_width = sheet_width
pub const picture_height = band_height + sheet_height

fn view_box(height: Int) -> Text { "0 {-band_height} {picture_width} {height}" }

pub view LabeledSketch(scene: Scene, brief: Brief, casting: Casting) {
  (first, second) = (casting.first.part, casting.second.part)
  (first_x, second_x) = if first.x <= second.x {
    (left_label_x, right_label_x)
  } else {
    (right_label_x, left_label_x)
  }

  <Frame height={picture_height} description={casting_name(brief, casting)}>
    <Drawing scene={scene} first={first.name} second={second.name}/>
    <Label class="first" lettering={in_capitals(brief.first)} x={first_x} part={first}/>
    <Label class="second" lettering={in_capitals(brief.second)} x={second_x} part={second}/>
  </Frame>
}

// A pin's sketch with her labels, and her caption under it.
pub view WordedSketch(rough: Rough) {
  scene = rough.scene() else return
  labels = rough.labels()
  height = if labels.size > 2 { picture_height + band_height } else { picture_height }

  <figure>
    <Frame class="worded" height={height} description={labels_name(labels)}>
      // Some drawings run off their sheet, and this keeps them out of the band below.
      <svg
        y={-band_height}
        width={picture_width}
        height={picture_height}
        viewBox={view_box(picture_height)}
      >
        <Drawing scene={scene} first={rough.first.part} second={rough.second.part}/>
      </svg>
      for at, label in labels {
        part = scene.parts.first_where(it => it.name == label.part) else continue
        band = if at < 2 { labels[..2] } else { labels[2..] }
        <Label
          class={match at {
            0 => "first"
            1 => "second"
            else => "other"
          }}
          lettering={as_typed(label.text)}
          x={if is_leftmost(scene, band, part) { left_label_x } else { right_label_x }}
          y={if at < 2 { label_y } else { lower_label_y }}
          part={part}
        />
      }
    </Frame>
    if rough.caption() is some(caption) { <figcaption>{caption}</figcaption> }
  </figure>
}

// A label that has its band to itself takes the half that its part is in.
fn is_leftmost(scene: Scene, band: [PartLabel], part: Part) -> Bool {
  parts = scene.parts.filter(it => band.any(label => label.part == it.name))
  if parts.size == 1 { part.x < sheet_width / 2 } else { parts.min_by(it => it.x) == part }
}

pub view PlainSketch(scene: Scene, first: Str = "", second: Str = "") {
  <svg class="sketch" viewBox="0 0 {sheet_width} {sheet_height}" aria-hidden="true">
    <Drawing scene={scene} first={first} second={second}/>
  </svg>
}

view Frame(height: Int, description: Str, children: view(), ...svg) {
  <svg
    class="sketch"
    viewBox={view_box(height)}
    role="img"
    aria-label="Sketch with {description}"
    ...
  >
    children()
  </svg>
}

// `first` and `second` name the parts to color.
view Drawing(scene: Scene, first: Str = "", second: Str = "") {
  <g class="drawing">
    <Shapes shapes={backdrop(scene)}/>
    for part in scene.parts {
      <g data-part={part.name} class.first={part.name == first} class.second={part.name == second}>
        <Shapes shapes={shapes_of(scene, part)}/>
      </g>
    }
  </g>
}

view Shapes(shapes: [Shape]) {
  for i, shape in shapes key i {
    <path class={shape.paint.name} d={shape.path} transform={shape.transform}/>
  }
}

// A label's one or two lines. Each is held to its guessed width, so it can't overrun its box.
data Lettering { lines: List<Line>, font_size: F64 }
data Line { text: Text, width: F64 }

// A result's subject is on one line, and each letter has the same room.
fn in_capitals(text: Str) -> Lettering {
  letters = F64(max(1, text.char_count()))
  width = min(widest_label, letters * 10.5)
  Lettering { lines: [Line { text, width }], font_size: min(14.0, width / letters * 1.5) }
}

// A pin's words keep their own capitals, and may take two lines.
fn as_typed(text: Str) -> Lettering {
  lines = lines_of(text)
  ems = lines.map(line => text_width(line)).max() else 1.0
  font_size = min(if lines.size == 1 { 14.0 } else { 12.5 }, widest_label / ems)
  Lettering {
    lines: lines.map(it => Line { text: it, width: text_width(it) * font_size }),
    font_size,
  }
}

view Label(lettering: Lettering, x: Int, y: Int = label_y, part: Part, ...g) {
  lines = lettering.lines
  width = (lines.map(line => line.width).max() else panic("a label has a line")) + 12.0
  height = if lines.size == 1 { 24 } else { 34 }

  <g class="label" ...>
    <path d="M{x} {y}Q{x} {(y + part.y) / 2} {part.x} {part.y}"/>
    <circle cx={part.x} cy={part.y} r="3"/>
    <rect x={F64(x) - width / 2.0} y={y - height / 2} width={width} height={height} rx="2"/>
    for at, line in lines key at {
      <text
        x={x}
        y={y + at * 14 - (lines.size - 1) * 7}
        font-size={lettering.font_size}
        textLength={line.width}
        lengthAdjust="spacingAndGlyphs"
      >
        {line.text}
      </text>
    }
  </g>
}

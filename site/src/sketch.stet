// Draws a scene, with each subject's part washed in its color and labeled.
import ./casting { Casting }
import ./drawings { Shape, backdrop, shapes_of }
import ./scenes { Part, Scene }
import ./search { Brief }
import ./wording { casting_name }

// The labels sit in a band above the drawing, one in each half, so they can never overlap.
const left_label_x = 82
const right_label_x = 238
const label_y = -20
const widest_label = 140.0

pub view LabeledSketch(scene: Scene, brief: Brief, casting: Casting) {
  (first, second) = (casting.first.part, casting.second.part)
  (first_x, second_x) = if first.x <= second.x {
    (left_label_x, right_label_x)
  } else {
    (right_label_x, left_label_x)
  }

  <svg
    class="sketch"
    viewBox="0 -42 320 242"
    role="img"
    aria-label="Sketch with {casting_name(brief, casting)}"
  >
    <Drawing scene={scene} first={first.name} second={second.name}/>
    <Label class="first" text={brief.first} x={first_x} part={first}/>
    <Label class="second" text={brief.second} x={second_x} part={second}/>
  </svg>
}

pub view PlainSketch(scene: Scene, first: Str = "", second: Str = "") {
  <svg class="sketch" viewBox="0 0 320 200" aria-hidden="true">
    <Drawing scene={scene} first={first} second={second}/>
  </svg>
}

// `first` and `second` name the parts to color.
view Drawing(scene: Scene, first: Str = "", second: Str = "") {
  <g class="drawing">
    <Shapes shapes={backdrop(scene)}/>
    for part in scene.parts {
      <g data-part={part.name} class.first={part.name == first} class.second={part.name == second}>
        <Shapes shapes={shapes_of(scene, part)}/>
      </g>
    }
  </g>
}

view Shapes(shapes: [Shape]) {
  for i, shape in shapes key i {
    <path class={shape.paint.name} d={shape.path} transform={shape.transform}/>
  }
}

view Label(text: Str, x: Int, part: Part, ...g) {
  letters = F64(max(1, text.char_count()))
  width = min(widest_label, letters * 10.5)
  font_size = min(14.0, width / letters * 1.5)

  <g class="label" ...>
    <path d="M{x} {label_y}Q{x} {(label_y + part.y) / 2} {part.x} {part.y}"/>
    <circle cx={part.x} cy={part.y} r="3"/>
    <rect x={F64(x) - width / 2.0 - 6.0} y={label_y - 12} width={width + 12.0} height="24" rx="2"/>
    <text
      x={x}
      y={label_y}
      font-size={font_size}
      textLength={width}
      lengthAdjust="spacingAndGlyphs"
    >
      {text}
    </text>
  </g>
}

// The best results at a glance: scenes down the middle, and a tree of chains from each subject.
import ./chain_view { StopName, StrikeButton }
import ./lettering { text_width }
import ./map_layout { Branch, Column, Tree, lay_out }
import ./pin_button { PinMark }
import ./search { Brief, Metaphor }
import ./sketch { PlainSketch }

// Heights are in pixels. So are widths, until they're stretched to fill a wider window.
const row_height = 54

// These are in rems, and map.css takes them from here.
const scenes_width = 13.5
const side_padding = 1.0
const subject_font_size = 1.5

// All that isn't one of the two sides.
const middle_width = scenes_width + 2.0 * side_padding

const pixels_a_rem = 16.0

pub view MapView(brief: Brief, metaphors: [Metaphor], on.open: Text) {
  // The rows that are picked out, because the pointer or the focus is on something that they use.
  var lit: List<Int> = []
  live firsts = lay_out(metaphors.map(it => it.best().first.chain))
  live seconds = lay_out(metaphors.map(it => it.best().second.chain))

  task drop_stale_rows {
    restart on @firsts, @seconds

    @lit = []
  }

  <p class="narrow-only muted">"Scroll sideways for the scenes and the second subject."</p>
  <div class="scroller" tabindex="-1">
    <div
      class="map"
      style.min-width="{least_width(@firsts, @seconds)}px"
      style.--scenes-width="{scenes_width}rem"
      style.--side-padding="{side_padding}rem"
      style.--subject-font-size="{subject_font_size}rem"
      style.--middle="{middle_width}rem"
      style.--sides="{paper_width(brief.first, @firsts) + paper_width(brief.second, @seconds)}px"
      style.--rows="{metaphors.size * row_height}px"
    >
      <Side
        class="first"
        brief={brief}
        subject={brief.first}
        tree={@firsts}
        rows={metaphors.size}
        lit={edit @lit}
      />
      <ol class="scenes">
        for row, metaphor in metaphors key metaphor.scene.id {
          <li style.height="{row_height}px" class.dim={is_dim([row], @lit)}>
            <button
              class="plain"
              aria-label="Open: {metaphor.scene.title}"
              on.click={on.open(metaphor.scene.id)}
              on.pointerenter={@lit = [row]}
              on.pointerleave={@lit = []}
              on.focus={@lit = [row]}
              on.blur={@lit = []}
            >
              <PlainSketch
                scene={metaphor.scene}
                first={metaphor.best().first.part.name}
                second={metaphor.best().second.part.name}
              />
              <span>{metaphor.scene.title}</span>
              <PinMark brief={brief} scene={metaphor.scene} casting={metaphor.best()}/>
            </button>
          </li>
        }
      </ol>
      <Side
        class="second"
        brief={brief}
        subject={brief.second}
        tree={@seconds}
        rows={metaphors.size}
        lit={edit @lit}
      />
    </div>
  </div>
}

fn is_dim(rows: [Int], lit: [Int]) -> Bool {
  not lit.is_empty() and not rows.any(row => lit.has(row))
}

// The second side is drawn like the first, and its styles mirror it.
view Side(brief: Brief, subject: Str, tree: Tree, rows: Int, edit lit: List<Int>, ...div) {
  columns = tree.measure()
  width = full_width(columns)

  <div class="side" style.flex-grow="{width}" style.--side="{paper_width(subject, tree)}px" ...>
    <h2>{subject}</h2>
    <div class="tree" style.height="{rows * row_height}px">
      <svg
        class="lines"
        viewBox="0 0 {width} {rows * row_height}"
        preserveAspectRatio="none"
        aria-hidden="true"
      >
        for branch in tree.branches {
          <path
            d={curve(columns, branch)}
            stroke-width={1.0 + F64(min(branch.rows.size, 6)) * 0.5}
            class.dim={is_dim(branch.rows, @lit)}
          />
        }
      </svg>
      for branch in tree.branches {
        <Node brief={brief} columns={columns} branch={branch} lit={edit @lit}/>
      }
    </div>
  </div>
}

view Node(brief: Brief, columns: [Column], branch: Branch, edit lit: List<Int>) {
  column = columns[branch.to.column]

  <div
    class="node"
    class.dim={is_dim(branch.rows, @lit)}
    style.inset-block-start="{branch.to.row * row_height}px"
    style.inset-inline-start="{percent_of(columns, column.start)}%"
    style.width="{percent_of(columns, column.end - column.start)}%"
    style.height="{row_height}px"
    on.pointerenter={@lit = branch.rows}
    on.pointerleave={@lit = []}
    on.focusin={@lit = branch.rows}
    on.focusout={@lit = []}
  >
    <StrikeButton brief={brief} link={branch.link}/>
    <span class="name"><StopName stop={branch.link.to}/></span>
  </div>
}

// A line drops to its row in the gutter after the column that it leaves, and then runs straight
// through the word that it reaches.
fn curve(columns: [Column], branch: Branch) -> Text {
  right = columns[branch.to.column].end
  (top, bottom) = (middle_of(branch.from.row), middle_of(branch.to.row))
  if branch.from.column < 0 { return "M4 0V{bottom - 16}q0 16 12 16H{right}" }
  from = columns[branch.from.column]
  if top == bottom { return "M{from.end} {top}H{right}" }
  "M{from.end} {top}H{from.lane(branch.from.row) - 6}q6 0 6 10V{bottom - 10}q0 10 6 10H{right}"
}

fn full_width(columns: [Column]) -> Int { columns[columns.size - 1].end }

// In a narrower window the map scrolls. This leaves two pixels to spare.
fn least_width(firsts: Tree, seconds: Tree) -> F64 {
  sides = full_width(firsts.measure()) + full_width(seconds.measure())
  F64(sides) + middle_width * pixels_a_rem + 2.0
}

// On paper a side is wide enough for its subject too, which the screen may cut short.
fn paper_width(subject: Str, tree: Tree) -> F64 {
  max(F64(full_width(tree.measure())), text_width(subject) * subject_font_size * pixels_a_rem)
}

fn percent_of(columns: [Column], units: Int) -> F64 {
  F64(units) * 100.0 / F64(full_width(columns))
}

fn middle_of(row: Int) -> Int { row * row_height + row_height / 2 }

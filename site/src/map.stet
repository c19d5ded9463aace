// The best results at a glance: scenes down the middle, and a tree of chains from each subject.
import ./chain_view { StopName, StrikeButton }
import ./map_layout { Branch, Tree, lay_out }
import ./search { Brief, Metaphor }
import ./sketch { PlainSketch }

// Heights are in pixels, and a column is 100 units wide, however far it's stretched.
const row_height = 54
const column_width = 100
const gutter = 26

pub view MapView(brief: Brief, metaphors: [Metaphor], on.open: Text) {
  // The rows that are picked out, because the pointer or the focus is on something that they use.
  var lit: List<Int> = []
  live firsts = lay_out(metaphors.map(it => it.best().first.chain))
  live seconds = lay_out(metaphors.map(it => it.best().second.chain))

  task drop_stale_rows {
    restart on @firsts, @seconds

    @lit = []
  }

  <p class="narrow-only muted">"Scroll sideways for the scenes and the second subject."</p>
  <div class="scroller" tabindex="-1">
    <div
      class="map"
      style.min-width="{(full_width(@firsts) + full_width(@seconds)) * 11 / 10 + 250}px"
    >
      <Side
        class="first"
        brief={brief}
        subject={brief.first}
        tree={@firsts}
        rows={metaphors.size}
        lit={edit @lit}
      />
      <ol class="scenes">
        for row, metaphor in metaphors key metaphor.scene.id {
          <li style.height="{row_height}px" class.dim={is_dim([row], @lit)}>
            <button
              class="plain"
              aria-label="Open: {metaphor.scene.title}"
              on.click={on.open(metaphor.scene.id)}
              on.pointerenter={@lit = [row]}
              on.pointerleave={@lit = []}
              on.focus={@lit = [row]}
              on.blur={@lit = []}
            >
              <PlainSketch
                scene={metaphor.scene}
                first={metaphor.best().first.part.name}
                second={metaphor.best().second.part.name}
              />
              <span>{metaphor.scene.title}</span>
            </button>
          </li>
        }
      </ol>
      <Side
        class="second"
        brief={brief}
        subject={brief.second}
        tree={@seconds}
        rows={metaphors.size}
        lit={edit @lit}
      />
    </div>
  </div>
}

fn is_dim(rows: [Int], lit: [Int]) -> Bool {
  not lit.is_empty() and not rows.any(row => lit.has(row))
}

// The second side is drawn like the first, and its styles mirror it.
view Side(brief: Brief, subject: Str, tree: Tree, rows: Int, edit lit: List<Int>, ...div) {
  width = full_width(tree)

  <div class="side" style.flex-grow="{width}" ...>
    <h2>{subject}</h2>
    <div class="tree" style.height="{rows * row_height}px">
      <svg
        class="lines"
        viewBox="0 0 {width} {rows * row_height}"
        preserveAspectRatio="none"
        aria-hidden="true"
      >
        for branch in tree.branches {
          <path
            d={curve(tree, branch)}
            stroke-width={1.0 + F64(min(branch.rows.size, 6)) * 0.5}
            class.dim={is_dim(branch.rows, @lit)}
          />
        }
      </svg>
      for branch in tree.branches {
        <Node brief={brief} tree={tree} branch={branch} lit={edit @lit}/>
      }
    </div>
  </div>
}

view Node(brief: Brief, tree: Tree, branch: Branch, edit lit: List<Int>) {
  left = branch.to.column * column_width + gutter

  <div
    class="node"
    class.dim={is_dim(branch.rows, @lit)}
    style.inset-block-start="{branch.to.row * row_height}px"
    style.inset-inline-start="{percent_of(tree, left)}%"
    style.width="{percent_of(tree, edge_after(tree, branch.to.column) - left)}%"
    style.height="{row_height}px"
    on.pointerenter={@lit = branch.rows}
    on.pointerleave={@lit = []}
    on.focusin={@lit = branch.rows}
    on.focusout={@lit = []}
  >
    <StrikeButton brief={brief} link={branch.link}/>
    <span class="name"><StopName stop={branch.link.to}/></span>
  </div>
}

// A line drops to its row in the gutter after the column that it leaves, and then runs straight
// through the word that it reaches.
fn curve(tree: Tree, branch: Branch) -> Text {
  (left, right) = (edge_after(tree, branch.from.column), edge_after(tree, branch.to.column))
  (top, bottom) = (middle_of(branch.from.row), middle_of(branch.to.row))
  if branch.from.column < 0 { return "M4 0V{bottom - 16}q0 16 12 16H{right}" }
  if top == bottom { return "M{left} {top}H{right}" }
  lane = F64(left - 4) + tree.lane(branch.from) * F64(gutter)
  "M{left - 8} {top}H{lane - 6.0}q6 0 6 10V{bottom - 10}q0 10 6 10H{right}"
}

// The last column is wider, since the names of parts are.
fn edge_after(tree: Tree, column: Int) -> Int {
  (column + 1) * column_width + if column == tree.columns - 1 { 25 } else { 0 }
}

fn full_width(tree: Tree) -> Int { edge_after(tree, tree.columns - 1) }

fn percent_of(tree: Tree, units: Int) -> F64 { F64(units) * 100.0 / F64(full_width(tree)) }

fn middle_of(row: Int) -> Int { row * row_height + row_height / 2 }

// Lays out one subject's chains as a tree, with a row for each result. A word sits in the row of
// the first chain that uses it, so every row holds only its own chain's words, and nothing
// overlaps.
import ./lettering { text_width }
import ./web { Link, Stop }

// The subject is above and outside the grid, at column -1 and row -1.
pub data Cell { column: Int, row: Int }

// A link as it's drawn. `rows` are those of the chains that share it.
pub data Branch { key link: Link, from: Cell, to: Cell, rows: List<Int> }

// The parts that the chains end at are lined up in the last column.
pub data Tree { columns: Int, branches: List<Branch> }

pub fn lay_out(chains: [List<Link>]) -> Tree {
  // Every link of every chain is drawn, and each branch's rows are just those that use its link.
  claim every row, chain in chains {
    every link in chain {
      any branch in result.branches { branch.link == link and branch.rows.has(row) }
    }
  }

  claim every branch in result.branches { is_used(chains, branch) }

  columns = chains.map(chain => Int(chain.size)).max() else 1
  var branches = Map<Link, Branch>()
  for row, chain in chains {
    invariant every link, branch in branches { branch.link == link and is_used(chains, branch) }
    invariant every done in 0..row { is_drawn(branches, done, chains[done]) }

    var from = Cell { column: -1, row: -1 }
    for depth, link in chain {
      invariant every key, branch in branches { branch.link == key and is_used(chains, branch) }
      invariant every done in 0..row { is_drawn(branches, done, chains[done]) }
      invariant is_drawn(branches, row, chain[..depth])

      to = Cell { column: if depth == chain.size - 1 { columns - 1 } else { depth }, row }
      edit branch = branches.get_or_insert(link, Branch { link, from, to, rows: [] })
      branch.rows.push(row)
      from = branch.to
    }
  }

  Tree { columns, branches: branches.values() }
}

spec fn is_used(chains: [List<Link>], branch: Branch) -> Bool {
  branch.rows.size > 0
    and (every row in branch.rows { 0 <= row < chains.size and chains[row].has(branch.link) })
}

spec fn is_drawn(branches: Map<Link, Branch>, row: Int, links: [Link]) -> Bool {
  every link in links { branches.get(link) is some(branch) and branch.rows.has(row) }
}

// These are in pixels, where the map is at its narrowest. `strike_room` and `font_size` are for
// guessing widths, so they only have to be a little more than map.css gives a `.node`.
const trunk_room = 18
const strike_room = 26
const font_size = 13.2
const lane_gap = 12

// Where a column's words go, with their strike buttons. After them comes a gutter, with a lane for
// each word that has a branch to a later row. `forks` has those words' rows.
pub data Column { start: Int, end: Int, forks: List<Int> }

// Each column is as wide as its words need, and each gutter as wide as its lanes do.
pub fn Tree.measure(self) -> List<Column> {
  var columns = List<Column>(), start = trunk_room
  for at in 0..@columns {
    widest = @branches.filter(it => it.to.column == at).map(it => room_for(it.link.to)).max()
    forking = @branches.filter(it => it.from.column == at and it.from.row != it.to.row)
    forks = Set.of(forking.map(it => it.from.row)).keys()
    end = start + strike_room + (widest else 0)
    columns.push(Column { start, end, forks })
    start = end + if forks.is_empty() { 4 } else { (forks.size + 1) * lane_gap }
  }

  columns
}

// Where the lines from the word in this row drop down. Higher words get the farther lanes.
pub fn Column.lane(self, row: Int) -> Int { @end + @forks.count(it => it >= row) * lane_gap }

// A name may wrap at its spaces, over two lines or so. A short one leaves room for “very general”
// below it, and a part's has some padding.
fn room_for(stop: Stop) -> Int {
  name = stop.label()
  var ems = max(3.0, text_width(name) / 2.0)
  for word in name.words() { ems = max(ems, text_width(word)) }
  Int((ems * font_size).ceil().to_int() else panic("a width is finite"))
    + if stop is :part(_, _) { 12 } else { 0 }
}

test "a shared link is drawn once, and later chains branch off from it" {
  (ab, bc, bd) = (Link.between("a", "b"), Link.between("b", "c"), Link.between("b", "d"))
  (ae, df) = (Link.between("a", "e"), Link.between("d", "f"))
  tree = lay_out([[ab, bc], [ae], [ab, bd, df]])
  expect tree.columns == 3
  expect tree.branches.map(it => (it.link, it.from.column, it.from.row, it.to.column, it.to.row))
    == [
      (ab, -1, -1, 0, 0),
      (bc, 0, 0, 2, 0),
      (ae, -1, -1, 2, 1),
      (bd, 0, 0, 1, 2),
      (df, 1, 2, 2, 2),
    ]
  expect tree.branches.map(it => it.rows) == [[0, 2], [0], [1], [2], [2]]
}

test "two words that fork in one column have different lanes" {
  chains = ["b c", "d e", "b f", "d g"].map(
    it => [Link.between("a", it[..1]), Link.between(it[..1], it[2..])].list()
  )
  [words, parts] = lay_out(chains).measure() else panic("the chains have two links")
  expect [words.lane(0), words.lane(1), parts.start].map(x => x - words.end) == [24, 12, 36]
}

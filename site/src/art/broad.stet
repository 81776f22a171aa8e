// Where a seam is two cells thick, it's drawn as one broad tube along its middle.
import ../rules/grid { Cell, cell_at, column, row }

const corners = [(0, 0), (1, 0), (0, 1), (1, 1)]
const sides = [(0, -1), (-1, 0), (1, 0), (0, 1)]

// Four cells that meet at a point. A block shares two of them with the block on each side of it.
data Block { left: Int, top: Int }

fn blocks_around(cell: Cell) -> List<Block> {
  corners.map(((dx, dy)) => Block { left: column(cell) - dx, top: row(cell) - dy })
}

fn Block.beside(self, dx: Int, dy: Int) -> Block { Block { left: @left + dx, top: @top + dy } }

// A block on the edge of her neck goes round the back of it.
fn Block.cell(self, corner: (Int, Int)) -> Cell? {
  (x, y) = (@left + corner.0, @top + corner.1)
  cell_at(if @top < -1 { grid.round_neck(x) } else { x }, y)
}

// The corners that have no seam.
fn Block.gaps(self, seam: [Cell]) -> List<(Int, Int)> {
  corners.filter(corner => not (@cell(corner) is some(cell) and seam.has(cell)))
}

fn is_on_side(corner: (Int, Int), dx: Int, dy: Int) -> Bool {
  2 * corner.0 - 1 == dx or 2 * corner.1 - 1 == dy
}

// The sides on which both cells are seam.
fn Block.full_sides(self, seam: [Cell]) -> List<(Int, Int)> {
  gaps = @gaps(seam)
  sides.filter(((dx, dy)) => not gaps.any(gap => is_on_side(gap, dx, dy)))
}

// A thick seam fills whole blocks where it runs straight, and is a staircase where it slants. One
// bend alone is just the corner of a thin seam.
fn Block.is_thick(self, seam: [Cell]) -> Bool {
  match @gaps(seam) {
    [] => true
    [(x, y)] => @full_sides(seam).any(((dx, dy)) => @beside(dx, dy).gaps(seam) == [(1 - x, 1 - y)])
    else => false
  }
}

// Whether a broad tube already joins these two cells of the seam.
pub fn joins(seam: [Cell], a: Cell, b: Cell) -> Bool {
  blocks_around(a).any(block => {
    corners.any(corner => block.cell(corner) == b) and block.is_thick(seam)
  })
}

// The middle of each thick part of a seam.
pub fn middle_line(seam: [Cell]) -> Text {
  var path = ""
  for block in Set.of(seam.flat_map(blocks_around)) {
    if not block.is_thick(seam) { continue }
    full = block.full_sides(seam)
    if full is [(x1, y1), (x2, y2)] {
      path.add("M{block.point(x1, y1)}L{block.point(x2, y2)}")
      continue
    }

    links = full.filter(((dx, dy)) => block.beside(dx, dy).is_thick(seam))
    start = "M{block.point(0, 0)}"
    if links.is_empty() { path.add("{start}L{block.point(0, 0)}") }
    for (dx, dy) in links { path.add("{start}L{block.point(dx, dy)}") }

    // An end runs on to its last two cells.
    if links is [(dx, dy)] { path.add("{start}L{block.point(-dx, -dy)}") }
  }

  path
}

// The point that's this many half cells from the block's center.
fn Block.point(self, dx: Int, dy: Int) -> Text {
  "{F64(2 * @left + 1 + dx) / 2.0} {F64(2 * @top + 1 + dy) / 2.0}"
}

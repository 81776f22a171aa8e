// Where a seam is two cells thick, it's drawn as one broad tube along its middle.
import ../rules/grid { Cell, cell_at, column, row }

const corners = [(0, 0), (1, 0), (0, 1), (1, 1)]
pub const sides = [(0, -1), (-1, 0), (1, 0), (0, 1)]

// Four cells that meet at a point. A block shares two of them with the block on each side of it.
data Block { left: Int, top: Int }

fn blocks_around(cell: Cell) -> List<Block> {
  corners.map(((dx, dy)) => Block { left: column(cell) - dx, top: row(cell) - dy })
}

fn Block.beside(self, dx: Int, dy: Int) -> Block { Block { left: @left + dx, top: @top + dy } }

// A block on the edge of her neck goes round the back of it.
fn Block.cell(self, corner: (Int, Int)) -> Cell? {
  (x, y) = (@left + corner.0, @top + corner.1)
  cell_at(if @top < -1 { grid.round_neck(x) } else { x }, y)
}

// The corners that have no seam.
fn Block.gaps(self, seam: [Cell]) -> List<(Int, Int)> {
  corners.filter(corner => not (@cell(corner) is some(cell) and seam.has(cell)))
}

fn is_on_side(corner: (Int, Int), dx: Int, dy: Int) -> Bool {
  2 * corner.0 - 1 == dx or 2 * corner.1 - 1 == dy
}

// The sides on which both cells are seam.
fn Block.full_sides(self, seam: [Cell]) -> List<(Int, Int)> {
  gaps = @gaps(seam)
  sides.filter(((dx, dy)) => not gaps.any(gap => is_on_side(gap, dx, dy)))
}

// A thick seam fills whole blocks where it runs straight, and is a staircase where it slants. One
// bend alone is just the corner of a thin seam.
fn Block.is_thick(self, seam: [Cell]) -> Bool {
  match @gaps(seam) {
    [] => true
    [(x, y)] => @full_sides(seam).any(((dx, dy)) => @beside(dx, dy).gaps(seam) == [(1 - x, 1 - y)])
    else => false
  }
}

// Whether a broad tube already joins these two cells of the seam.
pub fn joins(seam: [Cell], a: Cell, b: Cell) -> Bool {
  blocks_around(a).any(block => {
    corners.any(corner => block.cell(corner) == b) and block.is_thick(seam)
  })
}

// The middle of each thick part of a seam.
pub fn middle_line(seam: [Cell]) -> Text {
  var path = ""
  for block in Set.of(seam.flat_map(blocks_around)) {
    for (from, to) in block.strokes(seam) { path.add("M{from.text()}L{to.text()}") }
  }

  path
}

// The sides of a cell whose midpoints that line comes to.
pub fn sides_met(seam: [Cell], cell: Cell) -> List<(Int, Int)> {
  ends =
    blocks_around(cell).flat_map(block => block.strokes(seam)).flat_map(((from, to)) => [from, to])
  sides.filter(((dx, dy)) => ends.has(Point { x: 2 * column(cell) + dx, y: 2 * row(cell) + dy }))
}

// A broad tube only grazes a cell at its outer corner. This is the way from such a cell into it.
pub fn way_in(seam: [Cell], cell: Cell) -> (Int, Int)? {
  block = try blocks_around(cell).first_where(it => it.gaps(seam).is_empty())
  if not sides_met(seam, cell).is_empty() { return none }
  (2 * (block.left - column(cell)) + 1, 2 * (block.top - row(cell)) + 1)
}

fn Block.strokes(self, seam: [Cell]) -> List<(Point, Point)> {
  if not @is_thick(seam) { return [] }
  full = @full_sides(seam)
  if full is [(x1, y1), (x2, y2)] { return [(@point(x1, y1), @point(x2, y2))] }

  ends: List<(Int, Int)> = match full.filter(((dx, dy)) => @beside(dx, dy).is_thick(seam)) {
    [] => [(0, 0)]
    // An end runs on to its last two cells.
    [(dx, dy)] => [(dx, dy), (-dx, -dy)]
    links => links
  }

  ends.map(((dx, dy)) => (@point(0, 0), @point(dx, dy)))
}

// A place that's measured in half cells.
data Point { x: Int, y: Int }

fn Point.text(self) -> Text { "{F64(@x) / 2.0} {F64(@y) / 2.0}" }

// The point that's this many half cells from the block's center.
fn Block.point(self, dx: Int, dy: Int) -> Point {
  Point { x: 2 * @left + 1 + dx, y: 2 * @top + 1 + dy }
}

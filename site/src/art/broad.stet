// Where a seam is two cells thick, it's drawn as one broad tube along its middle.
import ../rules/grid { Cell, cell_at, column, row }
import ./point { Offset, Point, center_of, sides, stroke }

// A block's cells, from its top left one.
const corners = [Offset(0, 0), Offset(1, 0), Offset(0, 1), Offset(1, 1)]

// Four cells that meet at a point. A block shares two of them with the block on each side of it.
data Block { left: Int, top: Int }

fn blocks_around(cell: Cell) -> List<Block> {
  corners.map(corner => Block { left: column(cell) - corner.dx, top: row(cell) - corner.dy })
}

fn Block.center(self) -> Point { Point { x: F64(@left) + 0.5, y: F64(@top) + 0.5 } }

fn Block.beside(self, side: Offset) -> Block {
  Block { left: @left + side.dx, top: @top + side.dy }
}

// A block on the edge of her neck goes round the back of it.
fn Block.cell(self, corner: Offset) -> Cell? {
  (x, y) = (@left + corner.dx, @top + corner.dy)
  cell_at(if @top < -1 { grid.round_neck(x) } else { x }, y)
}

// The corners that have no seam.
fn Block.gaps(self, seam: [Cell]) -> List<Offset> {
  corners.filter(corner => not (@cell(corner) is some(cell) and seam.has(cell)))
}

fn is_on_side(corner: Offset, side: Offset) -> Bool {
  2 * corner.dx - 1 == side.dx or 2 * corner.dy - 1 == side.dy
}

// The sides on which both cells are seam.
fn Block.full_sides(self, seam: [Cell]) -> List<Offset> {
  gaps = @gaps(seam)
  sides.filter(side => not gaps.any(gap => is_on_side(gap, side)))
}

// A thick seam fills whole blocks where it runs straight, and is a staircase where it slants. One
// bend alone is just the corner of a thin seam.
fn Block.is_thick(self, seam: [Cell]) -> Bool {
  match @gaps(seam) {
    [] => true
    [gap] => {
      opposite = Offset(1 - gap.dx, 1 - gap.dy)
      @full_sides(seam).any(side => @beside(side).gaps(seam) == [opposite])
    }
    else => false
  }
}

// Whether a broad tube already joins these two cells of the seam.
pub fn joins(seam: [Cell], a: Cell, b: Cell) -> Bool {
  blocks_around(a).any(block => {
    corners.any(corner => block.cell(corner) == b) and block.is_thick(seam)
  })
}

// The middle of each thick part of a seam.
pub fn middle_line(seam: [Cell]) -> Text {
  var path = ""
  for block in Set.of(seam.flat_map(blocks_around)) {
    for (from, to) in block.strokes(seam) { path.add(stroke(from, to)) }
  }

  path
}

// The sides of a cell whose midpoints that line comes to.
pub fn sides_met(seam: [Cell], cell: Cell) -> List<Offset> {
  ends =
    blocks_around(cell).flat_map(block => block.strokes(seam)).flat_map(((from, to)) => [from, to])
  sides.filter(side => ends.has(center_of(cell).half_way(side)))
}

// A broad tube only grazes a cell at its outer corner. This is the way from such a cell into it.
pub fn way_in(seam: [Cell], cell: Cell) -> Offset? {
  block = try blocks_around(cell).first_where(it => it.gaps(seam).is_empty())
  if not sides_met(seam, cell).is_empty() { return none }
  Offset(2 * (block.left - column(cell)) + 1, 2 * (block.top - row(cell)) + 1)
}

fn Block.strokes(self, seam: [Cell]) -> List<(Point, Point)> {
  if not @is_thick(seam) { return [] }
  center = @center()
  full = @full_sides(seam)
  if full is [one, other] { return [(center.half_way(one), center.half_way(other))] }

  ways: List<Offset> = match full.filter(side => @beside(side).is_thick(seam)) {
    [] => return [(center, center)]
    // An end runs on to its last two cells.
    [link] => [link, link.reversed()]
    links => links
  }

  ways.map(way => (center, center.half_way(way)))
}

// Turns cells into SVG paths. Every drawing is measured in cells, and a cell's center is at its
// column and row.
import ../rules/coat { Coat, Mark }
import ../rules/grid { Cell, cell_at, column, row }
import ./broad

const directions = [(-1, -1), (0, -1), (1, -1), (-1, 0), (1, 0), (-1, 1), (0, 1), (1, 1)]

// Joins cells into a line of neon. An end at the edge of her hide runs on for one more cell, to
// meet the rest of the sign. The thick parts are left to `broad.middle_line`.
pub fn line_through(cells: [Cell], coat: Coat) -> Text {
  var path = ""
  for cell in cells {
    start = "M{column(cell)} {row(cell)}"
    links = directions.filter(((dx, dy)) => is_linked(cells, cell, dx, dy))
    if links.is_empty() { path.add("{start}h0") }

    for (dx, dy) in links {
      if beside(cell, dx, dy) is some(other) and broad.joins(cells, cell, other) { continue }
      if beside(cell, dx, dy) != cell_at(column(cell) + dx, row(cell) + dy) {
        // The other half of this link is on the far side of her neck.
        path.add("{start}l{F64(dx) / 2.0} {F64(dy) / 2.0}")
      } else if (dy, dx) > (0, 0) {
        path.add("{start}l{dx} {dy}")
      }
    }

    if links is [(dx, dy)] and is_off_hide(coat, beside(cell, -dx, -dy)) {
      path.add("{start}l{-dx} {-dy}")
    }
  }

  path
}

// A line only goes diagonally where it can't go round the corner.
fn is_linked(cells: [Cell], cell: Cell, dx: Int, dy: Int) -> Bool {
  cuts_corner = dx != 0
    and dy != 0
    and (includes(cells, beside(cell, dx, 0)) or includes(cells, beside(cell, 0, dy)))
  includes(cells, beside(cell, dx, dy)) and not cuts_corner
}

fn includes(cells: [Cell], place: Cell?) -> Bool { place is some(cell) and cells.has(cell) }

fn beside(cell: Cell, dx: Int, dy: Int) -> Cell? {
  (x, y) = (column(cell) + dx, row(cell) + dy)
  if not grid.is_on_neck(cell) or y >= 0 { return cell_at(x, y) }
  cell_at(grid.round_neck(x), y)
}

fn is_off_hide(coat: Coat, place: Cell?) -> Bool {
  cell = place else return true
  coat.marks[cell] == :outside
}

// Fills the gaps between a patch's cells, and runs it right up to its seams and to her outline.
pub fn patch_filling(coat: Coat, dot: Cell) -> Text {
  var path = ""
  for top in -grid.neck_rows - 1..grid.flank_rows {
    for left in -1..grid.columns {
      corners = [(left, top), (left + 1, top), (left + 1, top + 1), (left, top + 1)]
      if not corners.any(corner => mark_at(coat, corner) == :patch(dot)) { continue }

      filled = corners.filter(corner => {
        mark = mark_at(coat, corner)
        mark == :patch(dot) or mark is :seam | :outside
      })

      if filled.size >= 3 { path.add("M{filled.map(((x, y)) => "{x} {y}").join("L")}Z") }
    }
  }

  path
}

fn mark_at(coat: Coat, place: (Int, Int)) -> Mark {
  cell = cell_at(place.0, place.1) else return :outside
  coat.marks[cell]
}

// The edge of the part of her that the coat grows on.
pub table hide_outline(uses_neck: Bool) -> Str {
  false => "M1.6 -.5H10.4A2.1 2.1 0 0 1 12.5 1.6V6.4A2.1 2.1 0 0 1 10.4 8.5H1.6A2.1 2.1 0 0 1 -.5 6.4V1.6A2.1 2.1 0 0 1 1.6 -.5Z"
  true  => "M1.6 -.5H7.9Q8.5 -.5 8.5 -1.1V-6.5H12.5V6.4A2.1 2.1 0 0 1 10.4 8.5H1.6A2.1 2.1 0 0 1 -.5 6.4V1.6A2.1 2.1 0 0 1 1.6 -.5Z"
}

pub fn centered_on(cell: Cell) -> Text { "translate({column(cell)} {row(cell)})" }

// Turns cells into SVG paths. Every drawing is measured in cells, and a cell's center is at its
// column and row.
import ../rules/coat { Coat, Mark }
import ../rules/grid { Cell, cell_at, column, row }
import ./broad { sides }

const directions = [(-1, -1), (0, -1), (1, -1), (-1, 0), (1, 0), (-1, 1), (0, 1), (1, 1)]

// Joins cells into a line of neon, which runs out to her outline wherever it comes to the edge of
// her hide. The thick parts are left to `broad_line_through`.
pub fn line_through(cells: [Cell], coat: Coat) -> Text {
  outlets =
    Map.of(stretches_at_edge(cells, coat).filter_map(it => outlet(it, cells, coat)), it => it)
  var path = ""
  for cell in cells {
    start = "M{column(cell)} {row(cell)}"
    links = links_from(cell, cells, coat)
    if links.is_empty() { path.add("{start}h0") }

    thin = links.filter(((dx, dy)) => {
      not (beside(cell, dx, dy) is some(other) and broad.joins(cells, cell, other))
    })

    for (dx, dy) in thin {
      if goes_round_neck(cell, dx, dy) {
        // The other half of this link is on the far side of her neck.
        path.add("{start}{half_step(dx, dy)}")
      } else if (dy, dx) > (0, 0) {
        path.add("{start}l{dx} {dy}")
      }
    }

    if outlets.get(cell) is some(step) { path.add("{start}{step}") }
    if (outlets.has(cell) or not thin.is_empty()) and broad.way_in(cells, cell) is some((dx, dy)) {
      path.add("{start}{half_step(dx, dy)}")
    }
  }

  path
}

// The middle of each thick part of a line. An end at her outline is joined to any that's close
// along it, and to a seam round the foot of her neck, so that no hide is shut in between them.
pub fn broad_line_through(cells: [Cell], coat: Coat) -> Text {
  var path = broad.middle_line(cells)
  for stretch in stretches_at_edge(cells, coat) {
    ends = broad_ends(stretch, cells, coat)
    feet = stretch
      .filter(cell => row(cell) == -1 and stretch.has(grid.step(cell, :down)))
      .map(cell => (F64(column(cell)), -0.5))

    for index, (x1, y1) in ends {
      for (x2, y2) in ends[..index] + copy feet {
        if (x1 - x2).abs() + (y1 - y2).abs() <= 2.0 { path.add("M{x1} {y1}L{x2} {y2}") }
      }
    }
  }

  path
}

fn half_step(dx: Int, dy: Int) -> Text { "l{F64(dx) / 2.0} {F64(dy) / 2.0}" }

// A line only goes diagonally where it can't go round the corner, or out to her outline.
fn links_from(cell: Cell, cells: [Cell], coat: Coat) -> List<(Int, Int)> {
  directions.filter(((dx, dy)) => {
    if not includes(cells, beside(cell, dx, dy)) { return false }
    dx == 0 or dy == 0 or not [(dx, 0), (0, dy)].any(((x, y)) => {
      includes(cells, beside(cell, x, y))
        or (is_outward(coat, cell, x, y) and not goes_round_neck(cell, dx, dy))
    })
  })
}

// The seam's cells that touch her outline, grouped with those that are next to them.
fn stretches_at_edge(cells: [Cell], coat: Coat) -> List<List<Cell>> {
  var stretches = List<List<Cell>>()
  for cell in cells {
    if not is_at_edge(coat, cell) { continue }
    joined = stretches.filter(it => it.any(other => share_a_side(cell, other))).flat_map(it => it)
    stretches.retain(it => not joined.has(it[0]))
    stretches.push(joined + [cell])
  }

  stretches
}

fn is_at_edge(coat: Coat, cell: Cell) -> Bool {
  directions.any(((dx, dy)) => is_outward(coat, cell, dx, dy))
}

fn share_a_side(a: Cell, b: Cell) -> Bool {
  (column(a) - column(b)).abs() + (row(a) - row(b)).abs() == 1
}

// The stroke that takes a stretch of seam out to her outline, and the cell that it starts from. It
// gets no more than one, since the hide between two would look like a space.
fn outlet(stretch: [Cell], cells: [Cell], coat: Coat) -> (Cell, Text)? {
  if not broad_ends(stretch, cells, coat).is_empty() { return none }

  // A link round her neck runs off its side, which will do unless there's a gap above the link.
  is_at_top = stretch.any(cell => row(cell) == -grid.neck_rows)
  for cell in stretch {
    links = links_from(cell, cells, coat)
    if not is_at_top and links.any(((dx, dy)) => goes_round_neck(cell, dx, dy)) { return none }
  }

  // An end runs on for one more cell the way that it was going, to meet the rest of the sign.
  for cell in stretch {
    if links_from(cell, cells, coat) is [(dx, dy)] and is_off_hide(coat, beside(cell, -dx, -dy)) {
      return (cell, "l{-dx} {-dy}")
    }
  }

  // Otherwise its highest cell goes straight out, once it has stopped growing along the edge.
  ahead = stretch.filter(cell => coat.marks[cell] == :seam).flat_map(cell => grid.neighbors(cell))
  if ahead.any(cell => coat.marks[cell].is_open() and is_at_edge(coat, cell)) { return none }
  for cell in stretch.sorted() {
    (dx, dy) = sides.first_where(((x, y)) => faces_outline(coat, cell, x, y)) else continue
    is_end = links_from(cell, cells, coat).size == 1
    return (cell, if is_end { "l{dx} {dy}" } else { half_step(dx, dy) })
  }

  // What's left is a cell that touches her outline only at its corner.
  (dx, dy) = try directions.first_where(((x, y)) => is_outward(coat, stretch[0], x, y))
  (stretch[0], "l{dx} {dy}")
}

// The points at which broad tubes come up to her outline, along a stretch of seam.
fn broad_ends(stretch: [Cell], cells: [Cell], coat: Coat) -> List<(F64, F64)> {
  var ends = List<(F64, F64)>()
  for cell in stretch {
    for (dx, dy) in broad.sides_met(cells, cell) {
      is_at_outline = [(dy, dx), (-dy, -dx)].any(((x, y)) => {
        faces_outline(coat, cell, x, y) and is_outward(coat, cell, x + dx, y + dy)
      })

      end = (F64(column(cell)) + F64(dx) / 2.0, F64(row(cell)) + F64(dy) / 2.0)
      if is_at_outline and not ends.has(end) { ends.push(end) }
    }
  }

  ends
}

// Whether this step leaves the picture of her hide, as one off the side of her neck does.
fn is_outward(coat: Coat, cell: Cell, dx: Int, dy: Int) -> Bool {
  mark_at(coat, (column(cell) + dx, row(cell) + dy)) == :outside
}

// Whether her outline runs along this side of the cell. It's further off at a rounded corner.
fn faces_outline(coat: Coat, cell: Cell, dx: Int, dy: Int) -> Bool {
  is_corner = cell_at(column(cell) + dx, row(cell) + dy) is some(other) and row(other) >= 0
  is_outward(coat, cell, dx, dy) and not is_corner
}

fn goes_round_neck(cell: Cell, dx: Int, dy: Int) -> Bool {
  beside(cell, dx, dy) != cell_at(column(cell) + dx, row(cell) + dy)
}

// The dark strip under a line of neon. Patches are filled up to the line from a seam straight out
// to her outline, so that's covered too, whichever way the neon goes.
pub fn bed_under(cells: [Cell], coat: Coat) -> Text {
  var path = line_through(cells, coat)
  for cell in cells {
    for (dx, dy) in sides {
      if is_outward(coat, cell, dx, dy) { path.add("M{column(cell)} {row(cell)}l{dx} {dy}") }
    }
  }

  path
}

fn includes(cells: [Cell], place: Cell?) -> Bool { place is some(cell) and cells.has(cell) }

fn beside(cell: Cell, dx: Int, dy: Int) -> Cell? {
  (x, y) = (column(cell) + dx, row(cell) + dy)
  if not grid.is_on_neck(cell) or y >= 0 { return cell_at(x, y) }
  cell_at(grid.round_neck(x), y)
}

fn is_off_hide(coat: Coat, place: Cell?) -> Bool {
  cell = place else return true
  coat.marks[cell] == :outside
}

// Fills the gaps between a patch's cells, and runs it right up to its seams and to her outline.
pub fn patch_filling(coat: Coat, dot: Cell) -> Text {
  var path = ""
  for top in -grid.neck_rows - 1..grid.flank_rows {
    for left in -1..grid.columns {
      corners = [(left, top), (left + 1, top), (left + 1, top + 1), (left, top + 1)]
      if not corners.any(corner => mark_at(coat, corner) == :patch(dot)) { continue }

      filled = corners.filter(corner => {
        mark = mark_at(coat, corner)
        mark == :patch(dot) or mark is :seam | :outside
      })

      if filled.size >= 3 { path.add("M{filled.map(((x, y)) => "{x} {y}").join("L")}Z") }
    }
  }

  path
}

fn mark_at(coat: Coat, place: (Int, Int)) -> Mark {
  cell = cell_at(place.0, place.1) else return :outside
  coat.marks[cell]
}

// The edge of the part of her that the coat grows on.
pub table hide_outline(uses_neck: Bool) -> Str {
  false => "M1.6 -.5H10.4A2.1 2.1 0 0 1 12.5 1.6V6.4A2.1 2.1 0 0 1 10.4 8.5H1.6A2.1 2.1 0 0 1 -.5 6.4V1.6A2.1 2.1 0 0 1 1.6 -.5Z"
  true  => "M1.6 -.5H7.9Q8.5 -.5 8.5 -1.1V-6.5H12.5V6.4A2.1 2.1 0 0 1 10.4 8.5H1.6A2.1 2.1 0 0 1 -.5 6.4V1.6A2.1 2.1 0 0 1 1.6 -.5Z"
}

pub fn centered_on(cell: Cell) -> Text { "translate({column(cell)} {row(cell)})" }

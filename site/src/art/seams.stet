// Joins the cells of a seam, or of a sign's tubes, into SVG paths.
import ../rules/coat { Coat }
import ../rules/grid { Cell, cell_at, column, row }
import ./broad
import ./outline { beyond, touches_outline }
import ./point { Offset, Point, center_of, directions, sides, stroke }

part outlets

// A line is drawn at two widths: thin where it's one cell thick, and broad where it's two.
pub data Paths { thin: Text, broad: Text }

type Seam { cells: [Cell], coat: read Coat }

// Joins cells into a line of neon, which runs out to her outline wherever it comes to the edge of
// her hide.
pub fn line_through(cells: [Cell], coat: Coat) -> Paths {
  seam = Seam { cells, coat }
  stretches = seam.stretches_at_edge()
  Paths {
    thin: seam.thin_line(stretches.filter_map(stretch => seam.outlet(stretch))),
    broad: broad.middle_line(cells) + stretches.map(stretch => stretch.bridges()).join(""),
  }
}

// The dark strip under a coat's line of neon. Patches are filled up to the line from a seam
// straight out to her outline, so that's covered too, whichever way the neon goes.
pub fn bed_under(take line: Paths, coat: Coat) -> Paths {
  for cell in coat.seams() {
    for side in sides {
      if beyond(coat, cell, side) != :hide { line.thin.add(whole_step(cell, side)) }
    }
  }

  line
}

fn Seam.thin_line(self, outlets: [Outlet]) -> Text {
  var path = ""
  for cell in @cells {
    links = @links_from(cell)
    if links.is_empty() { path.add("M{column(cell)} {row(cell)}h0") }

    thin = links.filter(
      way => not (beside(cell, way) is some(other) and broad.joins(@cells, cell, other))
    )
    for way in thin {
      if beyond(@coat, cell, way) == :back_of_neck {
        // The other half of this link is on the far side of her neck.
        path.add(half_step(cell, way))
      } else if (way.dy, way.dx) > (0, 0) {
        path.add(whole_step(cell, way))
      }
    }

    outlet = outlets.first_where(it => it.cell == cell)
    if outlet is some(it) { path.add(it.path) }
    if (outlet is not none or not thin.is_empty()) and broad.way_in(@cells, cell) is some(way) {
      path.add(half_step(cell, way))
    }
  }

  path
}

// A line only goes diagonally where it can't go round the corner, or out to her outline.
fn Seam.links_from(self, cell: Cell) -> List<Offset> {
  directions.filter(way => {
    if not @goes_on(cell, way) { return false }
    way.dx == 0 or way.dy == 0 or not [Offset(way.dx, 0), Offset(0, way.dy)].any(side => {
      @goes_on(cell, side)
        or (beyond(@coat, cell, side) != :hide and beyond(@coat, cell, way) != :back_of_neck)
    })
  })
}

fn Seam.goes_on(self, cell: Cell, way: Offset) -> Bool {
  beside(cell, way) is some(other) and @cells.has(other)
}

// The cell that's this way from another, going round the back of her neck as need be.
fn beside(cell: Cell, way: Offset) -> Cell? {
  (x, y) = (column(cell) + way.dx, row(cell) + way.dy)
  if not grid.is_on_neck(cell) or y >= 0 { return cell_at(x, y) }
  cell_at(grid.round_neck(x), y)
}

fn whole_step(cell: Cell, way: Offset) -> Text { "M{column(cell)} {row(cell)}l{way.dx} {way.dy}" }

fn half_step(cell: Cell, way: Offset) -> Text {
  "M{column(cell)} {row(cell)}l{F64(way.dx) / 2.0} {F64(way.dy) / 2.0}"
}

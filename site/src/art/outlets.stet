// Runs a seam out to her outline, so that it parts the patches on its two sides all the way, and
// shuts in no scrap of hide that would look like a space.
part of seams

// A broad tube is 1.2 cells across, so two whose ends are two cells apart leave a scrap of hide
// between them. Ends have been seen further apart only up the side of her neck, where that hide
// doesn't look shut in.
const longest_bridge = 2.0

// Cells of seam that touch her outline and one another, and the points at which broad tubes come up
// to the outline along them.
data Stretch { cells: List<Cell>, broad_ends: List<Point> }

// A thin stroke out to her outline, and the cell that it starts from.
data Outlet { cell: Cell, path: Text }

fn Seam.stretches_at_edge(self) -> List<Stretch> {
  var groups = List<List<Cell>>()
  for cell in @cells {
    if not touches_outline(@coat, cell) { continue }
    joined = groups.filter(it => it.any(other => share_a_side(cell, other))).flat_map(it => it)
    groups.retain(it => not joined.has(it[0]))
    groups.push(joined + [cell])
  }

  groups.map(cells => Stretch { cells, broad_ends: @broad_ends(cells) })
}

fn share_a_side(a: Cell, b: Cell) -> Bool {
  (column(a) - column(b)).abs() + (row(a) - row(b)).abs() == 1
}

fn Seam.broad_ends(self, cells: [Cell]) -> List<Point> {
  var ends = List<Point>()
  for cell in cells {
    for side in broad.sides_met(@cells, cell) {
      // The outline has to run past the middle of this side, so past the next cell too.
      is_at_outline = [Offset(side.dy, side.dx), Offset(-side.dy, -side.dx)].any(out => {
        beyond(@coat, cell, out) is :back_of_neck | :air
          and beyond(@coat, cell, Offset(out.dx + side.dx, out.dy + side.dy)) != :hide
      })

      end = center_of(cell).half_way(side)
      if is_at_outline and not ends.has(end) { ends.push(end) }
    }
  }

  ends
}

// The broad strokes that join each end to any that's close, and to a seam round the foot of her
// neck.
fn Stretch.bridges(self) -> Text {
  feet = @cells
    .filter(cell => row(cell) == -1 and @cells.has(grid.step(cell, :down)))
    .map(cell => center_of(cell).half_way(Offset(0, 1)))

  var path = ""
  for index, from in @broad_ends {
    for to in @broad_ends[..index] + copy feet {
      if (from.x - to.x).abs() + (from.y - to.y).abs() <= longest_bridge {
        path.add(stroke(from, to))
      }
    }
  }

  path
}

// A stretch gets no more than one way out, since the hide between two would look like a space.
fn Seam.outlet(self, stretch: Stretch) -> Outlet? {
  cells = stretch.cells
  if not stretch.broad_ends.is_empty() or @runs_off_neck(cells) { return none }
  if @running_on(cells) is some(outlet) { return outlet }
  if @grows_along_edge(cells) { return none }
  @straight_out(cells) else @out_by_corner(cells[0])
}

// A link round her neck runs off its side, which will do unless there's a gap above the link.
fn Seam.runs_off_neck(self, cells: [Cell]) -> Bool {
  not cells.any(cell => row(cell) == -grid.neck_rows)
    and cells.any(cell => @links_from(cell).any(way => beyond(@coat, cell, way) == :back_of_neck))
}

// An end runs on for one more cell the way that it was going, to meet the rest of the sign.
fn Seam.running_on(self, cells: [Cell]) -> Outlet? {
  for cell in cells {
    [link] = @links_from(cell) else continue
    if beyond(@coat, cell, link.reversed()) is :rounded_corner | :air {
      return Outlet { cell, path: whole_step(cell, link.reversed()) }
    }
  }

  none
}

fn Seam.grows_along_edge(self, cells: [Cell]) -> Bool {
  ahead = cells.filter(cell => @coat.marks[cell] == :seam).flat_map(cell => grid.neighbors(cell))
  ahead.any(cell => @coat.marks[cell].is_open() and touches_outline(@coat, cell))
}

// From the highest cell that has her outline along a side. Only an end goes on past the outline.
fn Seam.straight_out(self, cells: [Cell]) -> Outlet? {
  for cell in cells.sorted() {
    side = sides.first_where(it => beyond(@coat, cell, it) is :back_of_neck | :air) else continue
    is_end = @links_from(cell).size == 1
    return Outlet {
      cell,
      path: if is_end { whole_step(cell, side) } else { half_step(cell, side) },
    }
  }

  none
}

fn Seam.out_by_corner(self, cell: Cell) -> Outlet? {
  way = try directions.first_where(it => beyond(@coat, cell, it) != :hide)
  Outlet { cell, path: whole_step(cell, way) }
}

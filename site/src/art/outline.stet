// Her outline, and how a cell lies toward it.
import ../rules/coat { Coat, Mark }
import ../rules/grid { Cell, cell_at, column, row }
import ./point { Offset, directions }

// The edge of the part of her that the coat grows on.
pub table hide_outline(uses_neck: Bool) -> Str {
  false => "M1.6 -.5H10.4A2.1 2.1 0 0 1 12.5 1.6V6.4A2.1 2.1 0 0 1 10.4 8.5H1.6A2.1 2.1 0 0 1 -.5 6.4V1.6A2.1 2.1 0 0 1 1.6 -.5Z"
  true  => "M1.6 -.5H7.9Q8.5 -.5 8.5 -1.1V-6.5H12.5V6.4A2.1 2.1 0 0 1 10.4 8.5H1.6A2.1 2.1 0 0 1 -.5 6.4V1.6A2.1 2.1 0 0 1 1.6 -.5Z"
}

// What's next to a cell in the picture. Anything but `:hide` is on the far side of her outline. The
// outline runs along the cell's own side, except at a rounded corner, where it's further off.
pub type Beyond = hide | back_of_neck | rounded_corner | air

pub fn beyond(coat: Coat, cell: Cell, way: Offset) -> Beyond {
  (x, y) = (column(cell) + way.dx, row(cell) + way.dy)
  if mark_at(coat, x, y) != :outside { return :hide }
  if grid.is_on_neck(cell) and -grid.neck_rows <= y < 0 { return :back_of_neck }
  if y >= 0 and cell_at(x, y) is not none { :rounded_corner } else { :air }
}

pub fn touches_outline(coat: Coat, cell: Cell) -> Bool {
  directions.any(way => beyond(coat, cell, way) != :hide)
}

// What the picture has at a column and a row, which may be off the grid.
pub fn mark_at(coat: Coat, x: Int, y: Int) -> Mark {
  cell = cell_at(x, y) else return :outside
  coat.marks[cell]
}

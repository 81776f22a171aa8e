// The grid that the coat grows on. Rows 0 to 8 are her flank, and her neck rises from its last four
// columns, in rows -1 to -6.

pub const columns = 13
pub const flank_rows = 9
pub const neck_rows = 6
pub const neck_columns = 4
pub const first_neck_column = columns - neck_columns
pub const cell_count = columns * (neck_rows + flank_rows)

// Cells are numbered in reading order, from the top left.
pub type Cell = Int where 0 <= it < cell_count

pub const cells: List<Cell> = List.filled_by(cell_count, number => Cell(number))

pub fn column(cell: Cell) -> Int { cell % columns }

pub fn row(cell: Cell) -> Int { cell / columns - neck_rows }

pub fn cell_at(x: Int, y: Int) -> Cell? {
  claim if result is some(cell) { column(cell) == x and row(cell) == y }
  claim every cell: Cell {
    if column(cell) == x and row(cell) == y { result == cell }
  }

  if 0 <= x < columns and -neck_rows <= y < flank_rows {
    (y + neck_rows) * columns + x
  } else {
    none
  }
}

pub fn is_on_neck(cell: Cell) -> Bool { row(cell) < 0 and column(cell) >= first_neck_column }

// The column that a count across her neck comes to, going round the back as need be.
pub fn round_neck(x: Int) -> Int {
  first_neck_column + (x - first_neck_column).floor_mod(neck_columns)
}

pub type Direction = up | down | left | right

// Takes one step, or stays put at an edge. Her neck is round, so a step off one side of it comes
// back on the other.
pub fn step(cell: Cell, direction: Direction) -> Cell {
  x = column(cell)
  match direction {
    :up => if cell >= columns { cell - columns } else { cell }
    :down => if cell < cell_count - columns { cell + columns } else { cell }
    :left if is_on_neck(cell) and x == first_neck_column => cell + (neck_columns - 1)
    :right if is_on_neck(cell) and x == columns - 1 => cell - (neck_columns - 1)
    // Nothing steps onto her neck from the air beside it.
    :right if row(cell) < 0 and x == first_neck_column - 1 => cell
    :left => if x > 0 { cell - 1 } else { cell }
    :right => if x < columns - 1 { cell + 1 } else { cell }
  }
}

pub fn neighbors(cell: Cell) -> [Cell; 4] {
  [step(cell, :up), step(cell, :down), step(cell, :left), step(cell, :right)]
}

// Growth can cross between two cells in both directions, even round the back of her neck.
pub proof fn neighbors_are_mutual(a: Cell, b: Cell) {
  claim neighbors(a).has(b) == neighbors(b).has(a)
}

// On her body, neighbors are the cells that share a side, counting the two edges of her neck as
// one.
pub proof fn neighbors_share_a_side(a: Cell, b: Cell) {
  require a != b and (row(a) >= 0 or column(a) >= 9) and (row(b) >= 0 or column(b) >= 9)

  spec across = (column(a) - column(b)).abs()
  spec down = (row(a) - row(b)).abs()
  claim neighbors(a).has(b) == (across + down == 1 or (row(a) < 0 and down == 0 and across == 3))
}

// Every drawing is measured in cells, and a cell's center is at its column and row.
import ../rules/grid { Cell, column, row }

pub data Point { x: F64, y: F64 }

// The way from a cell to one that touches it.
pub data Offset { dx: Int, dy: Int }

pub const sides = [Offset(0, -1), Offset(-1, 0), Offset(1, 0), Offset(0, 1)]

// The sides and the corners, in reading order.
pub const directions = [
  Offset(-1, -1), Offset(0, -1), Offset(1, -1), Offset(-1, 0), Offset(1, 0), Offset(-1, 1),
  Offset(0, 1), Offset(1, 1),
]

pub fn Offset.new(dx: Int, dy: Int) -> Offset { Offset { dx, dy } }

pub fn Offset.reversed(self) -> Offset { Offset(-@dx, -@dy) }

pub fn center_of(cell: Cell) -> Point { Point { x: F64(column(cell)), y: F64(row(cell)) } }

// From a cell's center, this comes to the middle of one of its sides, or to a corner.
pub fn Point.half_way(self, way: Offset) -> Point {
  Point { x: @x + F64(way.dx) / 2.0, y: @y + F64(way.dy) / 2.0 }
}

// An SVG path from one point to another.
pub fn stroke(from: Point, to: Point) -> Text { "M{from.x} {from.y}L{to.x} {to.y}" }

pub fn centered_on(cell: Cell) -> Text { "translate({column(cell)} {row(cell)})" }

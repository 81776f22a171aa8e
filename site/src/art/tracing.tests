// Paints SVG paths onto fine pixels, so that tests can ask what a player would see. It shares
// nothing with the code that writes the paths. The sizes are those in board.css.
import ../rules/coat { Coat }
import ../rules/grid { Cell, column, row }
import ../rules/puzzle { Puzzle }
import ../rules/survey { Survey }

const per_cell = 16
const width = 15 * per_cell
const height = 17 * per_cell

// A fleck of fewer pixels than this can't be seen.
const smallest_space = 4

data Point { x: F64, y: F64 }

fn point_of(pixel: Int) -> Point {
  Point { x: F64(pixel % width) / F64(per_cell) - 1.0, y: F64(pixel / width) / F64(per_cell) - 7.0 }
}

fn middle_of(cell: Cell) -> Point { Point { x: F64(column(cell)), y: F64(row(cell)) } }

fn pixel_at(cell: Cell) -> Int { ((row(cell) + 7) * width + column(cell) + 1) * per_cell }

fn name_of(point: Point) -> Text { "({point.x.to_fixed(2)}, {point.y.to_fixed(2)})" }

// The pixels that are within this reach of the box round these points.
fn pixels_near(points: [Point], reach: F64) -> List<Int> {
  var left = width, right = 0, top = height, bottom = 0
  for point in points {
    left = min(left, ((point.x + 1.0 - reach) * F64(per_cell)).to_int_clamped(0, width - 1))
    right = max(right, ((point.x + 1.0 + reach) * F64(per_cell)).to_int_clamped(0, width - 1))
    top = min(top, ((point.y + 7.0 - reach) * F64(per_cell)).to_int_clamped(0, height - 1))
    bottom = max(bottom, ((point.y + 7.0 + reach) * F64(per_cell)).to_int_clamped(0, height - 1))
  }

  var pixels = List<Int>()
  for y in top..=bottom {
    for x in left..=right { pixels.push(y * width + x) }
  }

  pixels
}

// How far a point is from a box round the center, which reaches this far across and down.
fn distance_to_box(point: Point, center: Point, across: F64, down: F64) -> F64 {
  dx = max((point.x - center.x).abs() - across, 0.0)
  dy = max((point.y - center.y).abs() - down, 0.0)
  (dx * dx + dy * dy).sqrt()
}

fn is_inside_outline(point: Point, uses_neck: Bool) -> Bool {
  is_on_flank = distance_to_box(point, Point { x: 6.0, y: 4.0 }, 4.4, 2.4) < 2.1
  is_on_neck = 8.5 < point.x < 12.5 and -6.5 < point.y < 2.0
  is_in_crook = 7.9 < point.x <= 8.5
    and -1.1 < point.y <= -0.5
    and (8.5 - point.x).sqrt() + (-0.5 - point.y).sqrt() < 0.775

  is_on_flank or (uses_neck and (is_on_neck or is_in_crook))
}

fn hide_pixels(uses_neck: Bool) -> List<Bool> {
  List.filled_by(width * height, pixel => is_inside_outline(point_of(pixel), uses_neck))
}

// The corners of each piece of a path.
fn pieces_of(path: Str) -> List<List<Point>> {
  var pieces = List<List<Point>>()
  for piece in path.replace("h0", "l0 0").replace("Z", "").split('M') {
    var points = List<Point>()
    for step in piece.replace("l", "L+ ").split('L') {
      words = step.words().list()
      if words.is_empty() { continue }
      [x, y] = words.filter_map(word => word.to_float()) else panic("can't read {path}")
      from = if words[0] == "+" { points[points.size - 1] } else { Point { x: 0.0, y: 0.0 } }
      points.push(Point { x: from.x + x, y: from.y + y })
    }

    if not points.is_empty() { pieces.push(points) }
  }

  pieces
}

fn erase_along(edit shown: [Bool], path: Str, thickness: F64) {
  for piece in pieces_of(path) {
    [a, b] = piece else panic("a stroke has two ends")
    (dx, dy) = (b.x - a.x, b.y - a.y)
    for pixel in pixels_near(piece, thickness / 2.0) {
      point = point_of(pixel)
      along = ((point.x - a.x) * dx + (point.y - a.y) * dy) / max(dx * dx + dy * dy, 0.01)
      share = along.clamp(0.0, 1.0)
      nearest = Point { x: a.x + share * dx, y: a.y + share * dy }
      if distance_to_box(point, nearest, 0.0, 0.0) <= thickness / 2.0 { shown[pixel] = false }
    }
  }
}

// Takes all the pixels that are joined to this one out of `shown`.
fn take_region(edit shown: [Bool], start: Int) -> List<Int> {
  var region: List<Int> = [start], explored = 0
  shown[start] = false
  while explored < region.size {
    pixel = region[explored]
    for next in [pixel - 1, pixel + 1, pixel - width, pixel + width] {
      if replace(edit shown[next], false) { region.push(next) }
    }

    explored += 1
  }

  region
}

// What's wrong with a picture of a puzzle's tubes, if anything. The glass is taken to be a little
// thinner than it is, so that two tubes that only graze each other don't count as joined.
pub fn fault_in_tubes(puzzle: Puzzle, thin: Str, broad: Str) -> Text? {
  survey = Survey(puzzle)
  var shown = hide_pixels(puzzle.uses_neck())
  erase_along(edit shown, thin, 0.2)
  erase_along(edit shown, broad, 1.1)

  var spaces = Map<Int, Int>()
  for cell in grid.cells {
    space = survey.space_at(cell) else continue
    if not shown[pixel_at(cell)] { return "a tube covers {name_of(middle_of(cell))}" }
    spaces[pixel_at(cell)] = space
  }

  for start in 0..shown.size {
    if not shown[start] { continue }
    region = take_region(edit shown, start)
    count = Set.of(region.filter_map(pixel => spaces.get(pixel))).size
    if count > 1 { return "{count} spaces look like one" }
    if count == 0 and region.size >= smallest_space and not region.any(is_at_side_of_neck) {
      return "there seems to be a space at {name_of(point_of(start))}"
    }
  }

  none
}

// A scrap of hide here may be part of a space that comes round the back.
fn is_at_side_of_neck(pixel: Int) -> Bool {
  point = point_of(pixel)
  point.y < -1.0 and (point.x - 10.5).abs() > 1.9
}

// What's wrong with a picture of a coat, given each patch's filling and the bed under its seams.
pub fn fault_in_patches(coat: Coat, fillings: [(Cell, Text)], thin: Str, broad: Str) -> Text? {
  var shown = hide_pixels(grid.cells.any(cell => row(cell) < 0 and coat.marks[cell] != :outside))
  erase_along(edit shown, thin, 0.62)
  erase_along(edit shown, broad, 1.56)

  var dots: List<Cell?> = List.filled(shown.size, none)
  for (dot, filling) in fillings {
    for corners in pieces_of(filling) {
      for pixel in pixels_near(corners, 0.0) {
        if shown[pixel] and is_within(point_of(pixel), corners) { dots[pixel] = dot }
      }
    }
  }

  for cell in grid.cells {
    :patch(dot) = coat.marks[cell] else continue
    if not shown[pixel_at(cell)] { return "a seam covers {name_of(middle_of(cell))}" }
    for pixel in pixels_near([middle_of(cell)], 0.54) {
      is_fur = distance_to_box(point_of(pixel), middle_of(cell), 0.24, 0.24) <= 0.3
      if shown[pixel] and is_fur { dots[pixel] = dot }
    }
  }

  for pixel, owner in dots {
    dot = owner else continue
    if [pixel + 1, pixel + width].any(next => dots[next] is some(other) and other != dot) {
      return "two patches touch at {name_of(point_of(pixel))}"
    }
  }

  none
}

// The corners go clockwise.
fn is_within(point: Point, corners: [Point]) -> Bool {
  for index, a in corners {
    b = corners[(index + 1) % corners.size]
    if (b.x - a.x) * (point.y - a.y) < (b.y - a.y) * (point.x - a.x) { return false }
  }

  true
}

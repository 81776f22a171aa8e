import ../rules/pictures { at }
import ../rules/puzzle { Puzzle }
import ../signs/code { read_code }
import ../signs/plans { puzzle_of }
import ../signs/samples { random_sign }
import ../signs/sign { Sign }
import ./broad { points_along }
import ./patches { patch_filling }
import ./tracing { fault_in_patches, fault_in_tubes }

const hide = puzzle_of(:lighthouse).start

test "a lone seam is a spot" { expect line_through([at(3, 3)], hide).thin == "M3 3h0" }

test "a line goes round a corner without also cutting it" {
  expect line_through([at(3, 3), at(4, 3), at(4, 4)], hide).thin == "M3 3l1 0M4 3l0 1"
}

test "a line runs off the edge the way that it was going" {
  expect line_through([at(3, 0), at(4, 1)], hide).thin == "M3 0l1 1M3 0l-1 -1"
}

test "a line round the back of the neck isn't drawn across the front" {
  expect line_through([at(12, -3), at(9, -2)], hide).thin == "M12 -3l0.5 0.5M9 -2l-0.5 -0.5"
}

test "two seams that touch are joined once, in any direction" {
  (dx, dy) = (each(-1, 0, 1), each(-1, 0, 1))
  if (dx, dy) == (0, 0) { return }
  path = line_through([at(3, 3), at(3 + dx, 3 + dy)], hide).thin
  expect path == "M3 3l{dx} {dy}" or path == "M{3 + dx} {3 + dy}l{-dx} {-dy}"
}

test "the tubes leave out no cell of any clump of three by three, even where her neck wraps" {
  (xs, top) = each(([3, 4, 5], 3), ([11, 12, 9], -4), ([11, 12, 9], -2), ([8, 9, 10], -1))
  block = List.filled_by(9, index => at(xs[index % 3], top + index / 3))
  for choice in 0..512 {
    var clump = List<Cell>()
    for index, cell in block {
      if ((choice >> index) & 1) == 1 and hide.marks[cell] != :outside { clump.push(cell) }
    }

    strokes = line_through(clump, hide).thin.split('M').list()
    middles = points_along(clump)
    for cell in clump {
      (x, y) = (column(cell), row(cell))
      starts_here = strokes.any(stroke => stroke == "{x} {y}h0" or stroke.starts_with("{x} {y}l"))
      ends_here = directions.any(it => strokes.has("{x - it.dx} {y - it.dy}l{it.dx} {it.dy}"))
      is_in_broad_tube =
        middles.any(it => (it.0 - F64(x)).abs() <= 0.5 and (it.1 - F64(y)).abs() <= 0.5)
      expect starts_here or ends_here or is_in_broad_tube
    }
  }
}

fn fault_in_sign(puzzle: Puzzle) -> Text? {
  line = line_through(puzzle.tubes, puzzle.start)
  fault_in_tubes(puzzle, line.thin, line.broad)
}

fn fault_in_coat(coat: Coat) -> Text? {
  dots = grid.cells.filter(cell => coat.marks[cell] == :patch(cell))
  fillings = dots.map(dot => (dot, patch_filling(coat, dot)))
  bed = bed_under(line_through(coat.seams(), coat), coat)
  fault_in_patches(coat, fillings, bed.thin, bed.broad)
}

// Looks at the bare sign, and then at its coat after each turn of its solution.
fn expect_drawn_apart(puzzle: Puzzle) {
  expect fault_in_sign(puzzle) == none
  var coat = puzzle.start, turn = 0
  while not coat.is_finished() {
    coat = coat.after(puzzle.solution.get(turn) else :wait)
    turn += 1
    expect fault_in_coat(coat) == none
  }
}

test "each of the twelve shows as many spaces as it has, and its patches are drawn apart" {
  set_time_limit(180s)
  expect_drawn_apart(puzzle_of(Sign.all[each(0..Sign.all.size)]))
}

test "so does any made sign" {
  set_time_limit(180s)
  expect_drawn_apart(random_sign(each(0..100), 8).puzzle)
}

test "the picture of any made sign has a region for each space, and no other" {
  set_time_limit(180s)
  expect fault_in_sign(random_sign(each(100..1000), 8).puzzle) == none
}

test "no hide is shut in where broad tubes crowd her outline, or the foot of her neck" {
  code = each(
    "010101060752616e646f6d53587a80959ca7a874bca0c3b7c3c35017a9c3c3",
    "010101060052616e646f6d8751589fc3320cc0c3c3b5",
    "010101060052616e646f6d7dc332c33d0ac3c3c3c3c3c3c3",
    "010101060852616e646f6d0b266a858d8eb3b4acc3b5c0c33f4b5d6470c3c3c3",
    "010101060952616e646f6d1862666a6b7787a5c00bb4c3bd869658c3c3c3c3c3",
    "010101060052616e646f6d1670546d4bc3c3c3c3c3c3c3c3c3c3",
  )
  expect_drawn_apart((read_code(code) else panic("that isn't a sign")).puzzle)
}

test "a seam that's still growing up the side of her neck doesn't turn off it" {
  puzzle = puzzle_of(:note)
  var coat = puzzle.start.after_all(puzzle.solution) else panic("a move was refused")
  while coat.marks[at(9, -2)] != :seam { coat = coat.after(:wait) }
  expect not line_through(coat.seams(), coat).thin.contains("M9 -2l-")
}

import ../rules/pictures { at }
import ../rules/puzzle { Puzzle }
import ../signs/plans { puzzle_of }
import ../signs/samples { random_sign }
import ../signs/sign { Sign }
import ./broad { points_along }
import ./tracing { fault_in_patches, fault_in_tubes }

const hide = puzzle_of(:lighthouse).start

test "a lone seam is a spot" { expect line_through([at(3, 3)], hide) == "M3 3h0" }

test "a line goes round a corner without also cutting it" {
  expect line_through([at(3, 3), at(4, 3), at(4, 4)], hide) == "M3 3l1 0M4 3l0 1"
}

test "a line runs off the edge the way that it was going" {
  expect line_through([at(3, 0), at(4, 1)], hide) == "M3 0l1 1M3 0l-1 -1"
}

test "a line round the back of the neck isn't drawn across the front" {
  expect line_through([at(12, -3), at(9, -2)], hide) == "M12 -3l0.5 0.5M9 -2l-0.5 -0.5"
}

test "a patch is filled between its own cells, and not toward bare ones" {
  dot = hide.after(:plant(at(3, 3)))
  expect patch_filling(dot, at(3, 3)) == ""
  expect patch_filling(dot.after(:wait), at(3, 3))
    == "M3 2L3 3L2 3ZM3 2L4 3L3 3ZM2 3L3 3L3 4ZM3 3L4 3L3 4Z"
}

test "two seams that touch are joined once, in any direction" {
  (dx, dy) = (each(-1, 0, 1), each(-1, 0, 1))
  if (dx, dy) == (0, 0) { return }
  path = line_through([at(3, 3), at(3 + dx, 3 + dy)], hide)
  expect path == "M3 3l{dx} {dy}" or path == "M{3 + dx} {3 + dy}l{-dx} {-dy}"
}

test "the tubes leave out no cell of any clump of three by three, even where her neck wraps" {
  (xs, top) = each(([3, 4, 5], 3), ([11, 12, 9], -4), ([11, 12, 9], -2), ([8, 9, 10], -1))
  block = List.filled_by(9, index => at(xs[index % 3], top + index / 3))
  for choice in 0..512 {
    var clump = List<Cell>()
    for index, cell in block {
      if ((choice >> index) & 1) == 1 and hide.marks[cell] != :outside { clump.push(cell) }
    }

    strokes = line_through(clump, hide).split('M').list()
    middles = points_along(clump)
    for cell in clump {
      (x, y) = (column(cell), row(cell))
      starts_here = strokes.any(stroke => stroke == "{x} {y}h0" or stroke.starts_with("{x} {y}l"))
      ends_here = directions.any(((dx, dy)) => strokes.has("{x - dx} {y - dy}l{dx} {dy}"))
      is_in_broad_tube =
        middles.any(it => (it.0 - F64(x)).abs() <= 0.5 and (it.1 - F64(y)).abs() <= 0.5)
      expect starts_here or ends_here or is_in_broad_tube
    }
  }
}

fn fault_in_sign(puzzle: Puzzle) -> Text? {
  tubes = puzzle.tubes
  fault_in_tubes(puzzle, line_through(tubes, puzzle.start), broad.middle_line(tubes))
}

fn fault_in_coat(coat: Coat) -> Text? {
  dots = grid.cells.filter(cell => coat.marks[cell] == :patch(cell))
  fillings = dots.map(dot => (dot, patch_filling(coat, dot)))
  seams = coat.seams()
  fault_in_patches(coat, fillings, line_through(seams, coat), broad.middle_line(seams))
}

// Looks at the bare sign, and then at its coat after each turn of its solution.
fn expect_drawn_apart(puzzle: Puzzle) {
  expect fault_in_sign(puzzle) == none
  var coat = puzzle.start, turn = 0
  while not coat.is_finished() {
    coat = coat.after(puzzle.solution.get(turn) else :wait)
    turn += 1
    expect fault_in_coat(coat) == none
  }
}

test "each of the twelve shows as many spaces as it has, and its patches are drawn apart" {
  set_time_limit(180s)
  expect_drawn_apart(puzzle_of(Sign.all[each(0..Sign.all.size)]))
}

test "so does any made sign" {
  set_time_limit(180s)
  expect_drawn_apart(random_sign(each(0..40), 8).puzzle)
}

test "the picture of any made sign has a region for each space, and no other" {
  set_time_limit(180s)
  expect fault_in_sign(random_sign(each(40..400), 8).puzzle) == none
}

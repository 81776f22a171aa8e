import random
import ../rules/coat { Coat, Move }
import ../rules/grid
import ../rules/playing { allowed_of, grow_out }

test "every sign's solution is legal, and wins" {
  puzzle = puzzle_of(Sign.all[each(0..Sign.all.size)])
  expect puzzle.judge(grow_out(puzzle.start, puzzle.solution).coat) == :hidden
}

test "once there's a dot, waiting ends any game at any sign" {
  puzzle = puzzle_of(Sign.all[each(0..Sign.all.size)])
  dry = grid.cells.filter(cell => puzzle.start.marks[cell] == :bare)
  var rng = random.new(1)
  for _ in 0..40 {
    dots = List.filled_by(1 + rng.below(8), _ => Move.plant(dry[rng.below(dry.size)]))
    expect puzzle.judge(grow_out(puzzle.start, allowed_of(puzzle.start, dots)).coat) != :unfinished
  }
}

test "the drips in Drip Alley matter, since each solution fails without them" {
  for sign in Sign.all.filter(sign => sign.street == :wet) {
    puzzle = puzzle_of(sign)
    dry = Coat(grid.cells.filter(cell => puzzle.start.marks[cell] != :outside), [])
    expect puzzle.judge(grow_out(dry, allowed_of(dry, puzzle.solution)).coat) != :hidden
  }
}

test "drips and necks don't come before their streets" {
  sign = Sign.all[each(0..Sign.all.size)]
  expect puzzle_of(sign).uses_neck() == (sign.street == :tall)
  expect sign.street != :dry or not puzzle_of(sign).start.marks.has(:drip)
}

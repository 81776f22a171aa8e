import random
import ./pictures { at, picture, plant }
import ./playing { grow_out, play_all }

// A rectangle of hide at the top left of the flank.
fn swatch(width: Int, height: Int, drips: [Cell] = []) -> Coat {
  Coat(grid.cells.filter(cell => grid.column(cell) < width and 0 <= grid.row(cell) < height), drips)
}

test "a dot doesn't spread on its own turn, and then grows into a diamond" {
  expect picture(play_all(swatch(5, 3), [plant(2, 1)]).coat) == [".....", "..a..", "....."]
  expect picture(play_all(swatch(5, 3), [plant(2, 1), :wait]).coat) == ["..a..", ".aaa.", "..a.."]
}

test "older patches spread while a dot is planted" {
  expect picture(play_all(swatch(6, 1), [plant(0, 0), plant(5, 0)]).coat) == ["aa...b"]
}

test "a tie becomes seam, nearer to the later dot" {
  expect picture(play_all(swatch(6, 1), [plant(0, 0), plant(5, 0), :wait, :wait]).coat)
    == ["aaa#bb"]
}

test "patches that meet head on leave a seam of two cells" {
  expect picture(play_all(swatch(5, 1), [plant(0, 0), plant(4, 0), :wait]).coat) == ["aa##b"]
}

test "a patch stops short of a dot that's planted in its way" {
  expect picture(play_all(swatch(3, 1), [plant(0, 0), plant(2, 0)]).coat) == ["a#b"]
}

test "a drip holds growth back for one turn" {
  wet = swatch(3, 1, drips: [at(1, 0)])
  expect picture(play_all(wet, [plant(0, 0)]).coat) == ["a~."]
  expect picture(play_all(wet, [plant(0, 0), :wait]).coat) == ["a.."]
  expect picture(play_all(wet, [plant(0, 0), :wait, :wait]).coat) == ["aa."]
}

test "a patch wraps round the neck" {
  neck = Coat(grid.cells.filter(cell => grid.is_on_neck(cell) and grid.row(cell) >= -2), [])
  expect picture(play_all(neck, [plant(9, -1), :wait]).coat) == ["a...", "aa.a"]
}

test "a dot needs a dry, bare cell that isn't about to be covered" {
  coat = play_all(swatch(4, 1, drips: [at(3, 0)]), [plant(0, 0)]).coat
  expect [0, 1, 2, 3, 4].filter(x => coat.allows(plant(x, 0))) == [2]
}

test "a finished coat takes no more turns" {
  coat = play_all(swatch(2, 1), [plant(0, 0)]).coat
  expect coat.is_growing() and coat.allows(:wait)
  expect not coat.after(:wait).is_growing() and not coat.after(:wait).allows(:wait)
}

test "a lone patch covers everything, and leaves no seam where it meets itself" (
  dot: Cell,
  drips: List<Cell>,
) {
  hide = grid.cells.filter(cell => grid.row(cell) >= 0 or grid.is_on_neck(cell))
  start = Coat(hide, drips)
  if not start.allows(:plant(dot)) { return }
  coat = grow_out(start, [:plant(dot)]).coat
  expect hide.all(cell => coat.marks[cell] == :patch(dot))
}

type Symmetry = mirror | upside_down | quarter_turn | round_the_neck

// Where a cell goes, if it's in a square of six on the flank, or for the last case, on the neck.
fn image_of(cell: Cell, symmetry: Symmetry) -> Cell? {
  (x, y) = (grid.column(cell), grid.row(cell))
  match symmetry {
    :round_the_neck => if grid.is_on_neck(cell) { at(9 + (x - 8) % 4, y) } else { none }
    _ if x > 5 or y < 0 or y > 5 => none
    :mirror => at(5 - x, y)
    :upside_down => at(x, 5 - y)
    :quarter_turn => at(5 - y, x)
  }
}

// This also shows that real motions meet the conditions of `growth_is_fair`.
test "a game that's mirrored or turned grows a coat that's mirrored or turned" (
  symmetry: Symmetry,
  seed: u32,
) {
  // With the fixed seed, seams wall in a drip, so the coat is never finished.
  var rng = random.new(each(seed, 1972597460))
  hide = grid.cells.filter(cell => image_of(cell, symmetry) is not none)
  motion = grid.cells.map(cell => image_of(cell, symmetry) else cell)
  back = grid.cells.sorted_by(cell => motion[cell])
  drips = List.filled_by(3, _ => hide[rng.below(hide.size)])

  var a = Coat(hide, drips), b = Coat(hide, drips.map(cell => motion[cell]))
  while a.is_growing() or a.marks.has(:bare) {
    dot = hide[rng.below(hide.size)]
    can_plant = a.allows(:plant(dot))
    a = a.after(if can_plant { :plant(dot) } else { :wait })
    b = b.after(if can_plant { :plant(motion[dot]) } else { :wait })
    claim Twins { a, b, motion, back }.are_alike()
  }
}

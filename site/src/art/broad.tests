import ../rules/pictures { at }
import ../signs/plans { puzzle_of }
import ../signs/sign { Sign }
import ./seams { line_through }

const hide = puzzle_of(:lighthouse).start

// The ends of each stroke of the broad tube, in order and without repeats.
pub fn points_along(seam: [Cell]) -> List<(F64, F64)> {
  ends = middle_line(seam).replace("L", "M").split('M').list().sorted()
  var points = List<(F64, F64)>()
  for end in Set.of(ends) {
    if end.words().list().filter_map(word => word.to_float()) is [x, y] { points.push((x, y)) }
  }

  points
}

test "a straight thick seam is one tube down its middle, with no rails or rungs" {
  seam = [at(6, 2), at(7, 2), at(6, 3), at(7, 3), at(6, 4), at(7, 4)]
  expect points_along(seam) == [(6.5, 2.0), (6.5, 2.5), (6.5, 3.0), (6.5, 3.5), (6.5, 4.0)]
  expect line_through(seam, hide).thin == ""
}

test "a slanting thick seam is one straight tube, and not a staircase" {
  seam = [at(3, 2), at(4, 2), at(4, 3), at(5, 3), at(5, 4)]
  expect points_along(seam) == [(3.5, 2.0), (4.0, 2.5), (4.5, 3.0), (5.0, 3.5)]
  expect line_through(seam, hide).thin == ""
}

test "a thick seam round the back of her neck shows at both of its edges" {
  seam = [at(9, -4), at(12, -4), at(9, -3), at(12, -3)]
  expect points_along(seam) == [(12.5, -3.5), (8.5, -3.5)]
  expect line_through(seam, hide).thin == ""
}

test "a thin seam still runs into a thick one" {
  seam = [at(7, 1), at(6, 2), at(7, 2), at(6, 3), at(7, 3)]
  expect points_along(seam) == [(6.5, 2.5)]
    and line_through(seam, hide).thin == "M7 1l0 1M7 2l-0.5 0.5"
}

test "none of the twelve signs has a broad tube" {
  for sign in Sign.all { expect middle_line(puzzle_of(sign).tubes) == "" }
}

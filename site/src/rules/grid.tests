fn around(x: Int, y: Int) -> List<(Int, Int)> {
  cell = cell_at(x, y) else panic("off the grid")
  neighbors(cell).filter(other => other != cell).map(other => (column(other), row(other)))
}

test "a cell has four neighbors, and the flank doesn't wrap" {
  expect around(5, 4) == [(5, 3), (5, 5), (4, 4), (6, 4)]
  expect around(0, 8) == [(0, 7), (1, 8)]
  expect around(12, 0) == [(12, -1), (12, 1), (11, 0)]
}

test "the neck wraps around" {
  expect around(9, -1) == [(9, -2), (9, 0), (12, -1), (10, -1)]
  expect around(12, -6) == [(12, -5), (11, -6), (9, -6)]
}

test "there are no cells beyond the edges" {
  (x, y) = each((-1, 0), (13, 0), (9, -7), (0, 9))
  expect cell_at(x, y) is none
}

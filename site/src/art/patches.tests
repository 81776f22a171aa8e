import ../rules/pictures { at }
import ../signs/plans { puzzle_of }

test "a patch is filled between its own cells, and not toward bare ones" {
  dot = puzzle_of(:lighthouse).start.after(:plant(at(3, 3)))
  expect patch_filling(dot, at(3, 3)) == ""
  expect patch_filling(dot.after(:wait), at(3, 3))
    == "M3 2L3 3L2 3ZM3 2L4 3L3 3ZM2 3L3 3L3 4ZM3 3L4 3L3 4Z"
}

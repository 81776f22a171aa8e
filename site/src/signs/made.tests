import ../rules/pictures { at, plant }
import ./plans { puzzle_of }
import ./samples { dry_flank, grown_sign, pocket, pole, quilt, scarf, walling_in }

test "the shop's hides are the shapes that the twelve signs use" {
  expect dry_flank.bare_coat() == puzzle_of(:lollipop).start
  expect Hide(true, []).bare_coat() == puzzle_of(:lighthouse).start
}

test "a sign's tubes are the seams that grew, and its drips are as they were at the start" {
  expect pole().puzzle.tubes == List.filled_by(9, y => at(4, y))
  expect scarf().puzzle.tubes
    == [at(9, -4), at(10, -4), at(12, -4), at(10, -3), at(11, -3), at(12, -3), at(11, -2)]
  expect scarf().puzzle.start.marks[at(9, -3)] == :drip
  expect pocket().puzzle.tubes.size == 21 and quilt().puzzle.tubes.size == 33
}

test "a name is one to eight letters" {
  for name in ["", "Pole 2", "Telegraph", "Café", "A ", "@", "["] { expect not is_name(name) }
  for name in ["a", "Z", "Flamingo"] { expect is_name(name) }
}

test "a coat can't be hung with no seam, a walled-in cell, or a ninth dot" {
  (moves, why) = each<(List<Move>, Obstacle?)>(
    (samples.lone_patch(), :no_seam),
    (walling_in(), :uncovered),
    (samples.nine_patches(), none),
  )
  expect dry_flank.bare_coat().after_all(moves) is some(coat) and obstacle(coat) == why
  expect hang("Pole", :pink, dry_flank, moves) is none
}

test "signs are the same if their tubes, drips and neck are" {
  moves: List<Move> = [plant(8, 1), :wait, plant(2, 1)]
  expect grown_sign("Mast", Hide(false, [at(9, -3)]), moves).is_same_as(pole())
  expect not samples.thick_pole().is_same_as(pole())
  for hide in [Hide(false, [at(12, 4)]), Hide(true, [])] {
    other = grown_sign("Pole", hide, moves)
    expect other.puzzle.tubes == pole().puzzle.tubes and not other.is_same_as(pole())
  }
}

test "the order in which drips were set makes no difference" {
  toggled = dry_flank.with_drip_toggled(at(5, 5)).with_drip_toggled(at(2, 2))
  expect toggled == Hide(false, [at(2, 2), at(5, 5), at(2, 2)])
  expect toggled.with_drip_toggled(at(5, 5)).drips == [at(2, 2)]
}

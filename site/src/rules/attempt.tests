import ./pictures { picture, plant }
import ./puzzle

const strip = puzzle.from_plan(". ~ . . . . .")

test "a refused move doesn't take a turn" {
  var attempt = Attempt(strip.start)
  expect not attempt.play(plant(1, 8))
  expect attempt.turns.is_empty()
}

test "rewinding puts back the drips that were soaked up" {
  var attempt = Attempt(strip.start)
  for move in [plant(0, 8), plant(6, 8), :wait] { expect attempt.play(move) }
  expect picture(attempt.coat) == ["aa...bb"]
  attempt.rewind(1)
  expect picture(attempt.coat) == ["a~....."]
}

test "undo goes all the way back, even after a long dawdle" {
  var attempt = Attempt(strip.start)
  for _ in 0..1200 { expect attempt.play(:wait) }
  expect attempt.play(plant(3, 8))
  for turn_count in reverse 0..=1200 { attempt.rewind(turn_count) }
  expect attempt == Attempt(strip.start)
}

import ../signs/samples
import ./pictures { picture, plant }
import ./playing { play_all }
import ./puzzle

const strip = puzzle.from_plan(". ~ . . . . .")

test "a refused move doesn't take a turn" {
  var attempt = Attempt(strip.start)
  expect not attempt.play(plant(1, 8))
  expect attempt.turns.is_empty()
}

test "rewinding puts back the drips that were soaked up" {
  var attempt = play_all(strip.start, [plant(0, 8), plant(6, 8), :wait])
  expect picture(attempt.coat) == ["aa...bb"]
  attempt.rewind(1)
  expect picture(attempt.coat) == ["a~....."]
}

test "undo goes all the way back, and redo all the way on, even after a long dawdle" {
  var attempt = Attempt(strip.start)
  for _ in 0..1200 { expect attempt.play(:wait) }
  expect attempt.play(plant(3, 8))
  grown = copy attempt
  for turn_count in reverse 0..=1200 { attempt.rewind(turn_count) }
  expect attempt.coat == strip.start and attempt.turns.is_empty()
  expect attempt.undone == moves_of(grown.turns)
  for count in [1, 0, 1199, 1] { attempt.redo(count, none) }
  expect attempt == grown
}

test "an undone dot can be redone or moved, and only a wait in its place drops the later turns" {
  (move, left) = each((plant(6, 8), 1), (plant(1, 8), 2), (plant(5, 8), 1), (Move.wait, 0))
  var attempt = replay(strip.start, [plant(0, 8), plant(6, 8), :wait])
  attempt.rewind(1)
  _ = attempt.play(move)
  expect attempt.undone.size == left
}

test "a redo stops at a dot that has no room, and neither skips it nor drops it" {
  later: List<Move> = [plant(4, 8), plant(0, 8)]
  var attempt = resume(strip.start, [plant(6, 8)], [Move.wait] + later)
  for _ in 0..2 {
    attempt.redo(attempt.undone.size, none)
    expect picture(attempt.coat) == [".~...aa"] and attempt.undone == later
  }
}

test "a redo stops once the coat is covered" {
  var attempt = resume(strip.start, [plant(4, 8)], List.filled(7, Move.wait))
  attempt.redo(7, none)
  expect picture(attempt.coat) == ["aaaaaaa"] and attempt.undone == [:wait, :wait]
}

test "a redo stops once she's spotted, even if a walled-in cell has room for the next dot" {
  goal = samples.pole().puzzle
  var attempt = resume(goal.start, [], samples.walling_in() + [plant(11, 0)])
  attempt.redo(11, goal)
  expect goal.judge(attempt.coat) == :spotted and attempt.undone == [plant(11, 0)]
  attempt.redo(1, none)
  expect attempt.undone.is_empty()
}

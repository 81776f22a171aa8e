// How tests play moves, without a page.
import ./attempt { Attempt }
import ./coat { Coat, Move }

// A refused move fails the test.
pub fn play_all(start: Coat, moves: [Move]) -> Attempt {
  var attempt = Attempt(start)
  for move in moves { expect attempt.play(move) }
  attempt
}

// Plays the moves, and then waits until the growth stops.
pub fn grow_out(start: Coat, moves: [Move]) -> Attempt {
  var attempt = play_all(start, moves)
  while attempt.coat.is_growing() { expect attempt.play(:wait) }
  attempt
}

// Leaves out each move that would be refused, for a test that can't tell which will be.
pub fn allowed_of(start: Coat, moves: [Move]) -> List<Move> {
  var attempt = Attempt(start)
  for move in moves { _ = attempt.play(move) }
  attempt.turns.map(turn => turn.move)
}

// Finds a way to win from wherever the player has got to, so that a hint builds on their own dots.
// The survey proposes dots whose timing fits, and the real rules decide whether they win.
import ./attempt { Attempt }
import ./coat { Move }
import ./grid { Cell }
import ./survey { Arrival, Planting, Survey, plantings_of }

pub type Advice = play(move: Move) | rewind(turn_count: Size)

// Suggests a move, or else the latest turn from which the search can still find a win.
pub fn advise(survey: Survey, attempt: Attempt) -> Advice {
  var earlier = copy attempt
  loop {
    if next_move(survey, earlier) is some(move) {
      is_current = earlier.turns.size == attempt.turns.size
      return if is_current { :play(move) } else { :rewind(earlier.turns.size) }
    }

    earlier.rewind(earlier.turns.size - 1)
  }
}

fn next_move(survey: Survey, attempt: Attempt) -> Move? {
  planted = plantings_of(attempt)
  if planted.is_empty() { return survey.puzzle.solution.first() }
  if not survey.puzzle.flaws(attempt.coat).is_empty() { return none }

  dots = try complete(survey, attempt, planted)
  move_on(attempt.turns.size + 1, dots)
}

// Adds a dot for each empty space, starting with the space that has the fewest choices.
fn complete(survey: Survey, attempt: Attempt, dots: List<Planting>) -> List<Planting>? {
  choices =
    survey.empty_spaces(dots).filter_map(space => fitting_dots(survey, attempt, dots, space))
  fewest = choices.min_by(options => options.size) else {
    return if wins(survey, attempt, dots) { dots } else { none }
  }

  for dot in fewest {
    if complete(survey, attempt, copy dots + [dot]) is some(all_dots) { return all_dots }
  }

  none
}

// The dots that could yet go in a space, and meet its neighbors' patches on time. This is none if
// no neighbor has a dot to be timed against.
fn fitting_dots(
  survey: Survey,
  attempt: Attempt,
  dots: [Planting],
  space: [Cell],
) -> List<Planting>? {
  rivals = survey.first_arrivals(dots)
  var fitting = List<Planting>()
  for cell in space {
    if attempt.coat.marks[cell] != :bare { continue }
    for turn in try punctual_turns(survey, cell, rivals) {
      is_free = turn > attempt.turns.size and not dots.any(dot => dot.turn == turn)
      if is_free { fitting.push(Planting { cell, turn }) }
    }
  }

  fitting
}

// The turns on which a dot here would meet all of its rivals on time, or none if it has no rivals.
fn punctual_turns(survey: Survey, cell: Cell, rivals: Map<Cell, Arrival>) -> List<Int>? {
  var earliest = List<Int>(), latest = List<Int>()
  for tube, journey in survey.arrivals(Planting { cell, turn: 0 }) {
    rival = rivals.get(tube) else continue
    earliest.push(rival.turn - journey.turn - rival.grace)
    latest.push(rival.turn - journey.turn + journey.grace)
  }

  (first, last) = (try earliest.max(), try latest.min())
  List.filled_by(max(last - first + 1, 0), offset => first + offset)
}

fn wins(survey: Survey, attempt: Attempt, dots: [Planting]) -> Bool {
  var coat = attempt.coat, turn = attempt.turns.size + 1
  while coat.is_growing() or dots.any(dot => dot.turn >= turn) {
    move = move_on(turn, dots)
    if not coat.allows(move) { return false }
    coat = coat.after(move)
    turn += 1
  }

  survey.puzzle.judge(coat) == :hidden
}

fn move_on(turn: Int, dots: [Planting]) -> Move {
  if dots.first_where(dot => dot.turn == turn) is some(dot) { :plant(dot.cell) } else { :wait }
}

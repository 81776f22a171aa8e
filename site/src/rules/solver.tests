import random
import ../signs/plans { puzzle_of }
import ../signs/sign { Sign }
import ./all_wins { wins_of }
import ./coat { Coat }
import ./pictures { plant }

const lollipop = Survey(puzzle_of(:lollipop))

fn attempt_at(survey: Survey, moves: [Move]) -> Attempt {
  var attempt = Attempt(survey.puzzle.start)
  for move in moves { expect attempt.play(move) }
  attempt
}

test "advice builds on a first dot that isn't the planned one" {
  expect advise(lollipop, attempt_at(lollipop, [plant(12, 1)])) == :play(plant(1, 1))
}

test "advice goes back to just before the mistake" {
  expect advise(lollipop, attempt_at(lollipop, [plant(2, 4), plant(10, 4), :wait])) == :rewind(1)
  expect advise(lollipop, attempt_at(lollipop, [:wait, plant(6, 4)])) == :rewind(1)
}

test "advice never turns back someone who's following the planned solution" {
  survey = Survey(puzzle_of(Sign.all[each(0..Sign.all.size)]))
  for played in 0..=survey.puzzle.solution.size {
    expect advise(survey, attempt_at(survey, survey.puzzle.solution[..played])) is :play(_)
  }
}

test "following the advice wins, whatever came before" (sign: Sign, opening: [Move; 3]) {
  set_time_limit(120s)
  survey = Survey(puzzle_of(sign))
  var attempt = Attempt(survey.puzzle.start)
  for move in opening { _ = attempt.play(move) }
  if advise(survey, attempt) is :rewind(turn_count) { attempt.rewind(turn_count) }

  while not attempt.coat.is_finished() {
    :play(move) = advise(survey, attempt) else panic("the advice led to a dead end")
    expect attempt.play(move)
  }

  expect survey.puzzle.judge(attempt.coat) == :hidden
}

// Tries every cell on every turn for the last dot, using nothing but the rules of growth.
fn has_winning_last_dot(survey: Survey, take coat: Coat) -> Bool {
  while coat.is_growing() and survey.puzzle.flaws(coat).is_empty() {
    for cell in grid.cells {
      if coat.allows(:plant(cell)) and grows_to_match(survey, coat.after(:plant(cell))) {
        return true
      }
    }

    coat = coat.after(:wait)
  }

  false
}

fn grows_to_match(survey: Survey, take coat: Coat) -> Bool {
  while coat.is_growing() and survey.puzzle.flaws(coat).is_empty() { coat = coat.after(:wait) }
  survey.puzzle.judge(coat) == :hidden
}

test "at the signs with two dots, advice gives up on a first dot only if it can't win" {
  set_time_limit(120s)
  survey = Survey(puzzle_of(each(Sign.lollipop, Sign.palm)))
  for cell in grid.cells {
    if not survey.puzzle.start.allows(:plant(cell)) { continue }
    attempt = attempt_at(survey, [:plant(cell)])
    expect (advise(survey, attempt) is :play(_)) == has_winning_last_dot(survey, attempt.coat)
  }
}

// Waiting before the first dot, or after the last, makes no difference to a win.
fn can_still_win(all_wins: [List<Move>], moves: [Move]) -> Bool {
  played = moves[(moves.find_where(move => move != :wait) else moves.size)..]
  all_wins.any(win => List.filled_by(played.size, turn => win.get(turn) else :wait) == played)
}

// The advice is a move toward a win if there is one, and otherwise the shortest way back to one.
fn expect_best_advice(survey: Survey, all_wins: [List<Move>], attempt: Attempt) {
  moves = attempt.turns.map(turn => turn.move)
  match advise(survey, attempt) {
    :play(move) => expect can_still_win(all_wins, moves + [move])
    :rewind(turn_count) => {
      expect can_still_win(all_wins, moves[..turn_count])
      expect not can_still_win(all_wins, moves[..turn_count + 1])
    }
  }
}

test "at every turn of every win, the advice is a move that still wins" {
  set_time_limit(120s)
  survey = Survey(puzzle_of(Sign.all[each(0..Sign.all.size)]))
  all_wins = wins_of(survey.puzzle)
  for win in all_wins {
    var attempt = Attempt(survey.puzzle.start)
    while not attempt.coat.is_finished() {
      expect_best_advice(survey, all_wins, attempt)
      expect attempt.play(win.get(attempt.turns.size) else :wait)
    }
  }
}

test "the advice is right after any first dot, and any one move off the planned solution" {
  set_time_limit(180s)
  survey = Survey(puzzle_of(Sign.all[each(0..Sign.all.size)]))
  all_wins = wins_of(survey.puzzle)
  for played in 0..=survey.puzzle.solution.size {
    var attempt = attempt_at(survey, survey.puzzle.solution[..played])
    for move in grid.cells.map(cell => Move.plant(cell)) + [:wait] {
      if attempt.play(move) { expect_best_advice(survey, all_wins, attempt) }
      attempt.rewind(played)
    }
  }
}

test "the advice is right for someone who dawdles, sets out on any win, and then strays" {
  set_time_limit(120s)
  survey = Survey(puzzle_of(Sign.all[each(0..Sign.all.size)]))
  all_wins = wins_of(survey.puzzle)
  var rng = random.new(1)
  for win in all_wins {
    var attempt =
      attempt_at(survey, List.filled(1 + rng.below(3), Move.wait) + win[..rng.below(win.size + 1)])
    expect_best_advice(survey, all_wins, attempt)
    for _ in 0..=rng.below(20) {
      if not attempt.play(:plant(rng.below(grid.cell_count))) { _ = attempt.play(:wait) }
    }

    expect_best_advice(survey, all_wins, attempt)
  }
}

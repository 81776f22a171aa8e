import ../signs/plans { puzzle_of }
import ../signs/sign { Sign }
import ./coat { Coat }
import ./pictures { plant }

const lollipop = Survey(puzzle_of(:lollipop))

fn attempt_at(survey: Survey, moves: [Move]) -> Attempt {
  var attempt = Attempt(survey.puzzle.start)
  for move in moves { expect attempt.play(move) }
  attempt
}

test "advice builds on a first dot that isn't the planned one" {
  expect advise(lollipop, attempt_at(lollipop, [plant(12, 1)])) == :play(plant(1, 1))
}

test "advice goes back to just before the mistake" {
  expect advise(lollipop, attempt_at(lollipop, [plant(2, 4), plant(10, 4), :wait])) == :rewind(1)
  expect advise(lollipop, attempt_at(lollipop, [:wait, plant(6, 4)])) == :rewind(1)
}

test "advice never turns back someone who's following the planned solution" {
  survey = Survey(puzzle_of(Sign.all[each(0..Sign.all.size)]))
  for played in 0..=survey.puzzle.solution.size {
    expect advise(survey, attempt_at(survey, survey.puzzle.solution[..played])) is :play(_)
  }
}

test "following the advice wins, whatever came before" (sign: Sign, opening: [Move; 3]) {
  set_time_limit(120s)
  survey = Survey(puzzle_of(sign))
  var attempt = Attempt(survey.puzzle.start)
  for move in opening { _ = attempt.play(move) }
  if advise(survey, attempt) is :rewind(turn_count) { attempt.rewind(turn_count) }

  while not attempt.coat.is_finished() {
    :play(move) = advise(survey, attempt) else panic("the advice led to a dead end")
    expect attempt.play(move)
  }

  expect survey.puzzle.judge(attempt.coat) == :hidden
}

// Tries every cell on every turn for the last dot, using nothing but the rules of growth.
fn has_winning_last_dot(survey: Survey, take coat: Coat) -> Bool {
  while coat.is_growing() and survey.puzzle.flaws(coat).is_empty() {
    for cell in grid.cells {
      if coat.allows(:plant(cell)) and grows_to_match(survey, coat.after(:plant(cell))) {
        return true
      }
    }

    coat = coat.after(:wait)
  }

  false
}

fn grows_to_match(survey: Survey, take coat: Coat) -> Bool {
  while coat.is_growing() and survey.puzzle.flaws(coat).is_empty() { coat = coat.after(:wait) }
  survey.puzzle.judge(coat) == :hidden
}

test "at the signs with two dots, advice gives up on a first dot only if it can't win" {
  set_time_limit(120s)
  survey = Survey(puzzle_of(each(Sign.lollipop, Sign.palm)))
  for cell in grid.cells {
    if not survey.puzzle.start.allows(:plant(cell)) { continue }
    attempt = attempt_at(survey, [:plant(cell)])
    expect (advise(survey, attempt) is :play(_)) == has_winning_last_dot(survey, attempt.coat)
  }
}

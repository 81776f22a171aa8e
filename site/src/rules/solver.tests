import random
import ../signs/code { read_code }
import ../signs/plans { puzzle_of }
import ../signs/samples
import ../signs/sign { Sign }
import ./all_wins { wins_of }
import ./coat { Coat }
import ./pictures { plant }
import ./playing { allowed_of, play_all }
import ./survey { plantings_of }

const lollipop = Survey(puzzle_of(:lollipop))

test "advice builds on a first dot that isn't the planned one" {
  expect advise(lollipop, play_all(lollipop.puzzle.start, [plant(12, 1)])) == :play(plant(1, 1))
}

test "advice goes back to just before the mistake" {
  expect advise(lollipop, play_all(lollipop.puzzle.start, [plant(2, 4), plant(10, 4), :wait]))
    == :rewind(1)
  expect advise(lollipop, play_all(lollipop.puzzle.start, [:wait, plant(6, 4)])) == :rewind(1)
}

test "advice never turns back someone who's following the planned solution" {
  survey = Survey(puzzle_of(Sign.all[each(0..Sign.all.size)]))
  for played in 0..=survey.puzzle.solution.size {
    expect advise(survey, play_all(survey.puzzle.start, survey.puzzle.solution[..played]))
      is :play(_)
  }
}

// Only the first hint may be a way back.
fn follow_hints(survey: Survey, edit attempt: Attempt, limit: Int) {
  if advise(survey, attempt, limit) is :rewind(turn_count) { attempt.rewind(turn_count) }
  while not attempt.coat.is_finished() {
    :play(move) = advise(survey, attempt, limit) else panic("the advice led to a dead end")
    expect not attempt.coat.idles(move) and attempt.play(move)
  }

  expect survey.puzzle.judge(attempt.coat) == :hidden
}

test "following the advice wins, whatever came before" (sign: Sign, opening: [Move; 3]) {
  set_time_limit(120s)
  survey = Survey(puzzle_of(sign))
  var attempt = play_all(survey.puzzle.start, allowed_of(survey.puzzle.start, opening))
  follow_hints(survey, edit attempt, most_tries)
}

// Tries every cell on every turn for the last dot, using nothing but the rules of growth.
fn has_winning_last_dot(survey: Survey, take coat: Coat) -> Bool {
  while coat.is_growing() and survey.puzzle.flaws(coat).is_empty() {
    for cell in grid.cells {
      if coat.allows(:plant(cell)) and grows_to_match(survey, coat.after(:plant(cell))) {
        return true
      }
    }

    coat = coat.after(:wait)
  }

  false
}

fn grows_to_match(survey: Survey, take coat: Coat) -> Bool {
  while coat.is_growing() and survey.puzzle.flaws(coat).is_empty() { coat = coat.after(:wait) }
  survey.puzzle.judge(coat) == :hidden
}

test "at the signs with two dots, advice gives up on a first dot only if it can't win" {
  set_time_limit(120s)
  survey = Survey(puzzle_of(each(Sign.lollipop, Sign.palm)))
  for cell in grid.cells {
    if not survey.puzzle.start.allows(:plant(cell)) { continue }
    attempt = play_all(survey.puzzle.start, [:plant(cell)])
    expect (advise(survey, attempt) is :play(_)) == has_winning_last_dot(survey, attempt.coat)
  }
}

// Waiting before the first dot, or after the last, makes no difference to a win.
fn can_still_win(all_wins: [List<Move>], moves: [Move]) -> Bool {
  played = moves[(moves.find_where(move => move != :wait) else moves.size)..]
  all_wins.any(win => List.filled_by(played.size, turn => win.get(turn) else :wait) == played)
}

// The advice is a move toward a win if there is one, and otherwise the shortest way back to one.
fn expect_best_advice(survey: Survey, all_wins: [List<Move>], attempt: Attempt) {
  moves = attempt.turns.map(turn => turn.move)
  match advise(survey, attempt) {
    :play(move) => expect can_still_win(all_wins, moves + [move])
    :rewind(turn_count) => {
      expect can_still_win(all_wins, moves[..turn_count])
      expect not can_still_win(all_wins, moves[..turn_count + 1])
    }
  }
}

test "at every turn of every win, the advice is a move that still wins" {
  set_time_limit(120s)
  survey = Survey(puzzle_of(Sign.all[each(0..Sign.all.size)]))
  all_wins = wins_of(survey.puzzle)
  for win in all_wins {
    var attempt = Attempt(survey.puzzle.start)
    while not attempt.coat.is_finished() {
      expect_best_advice(survey, all_wins, attempt)
      expect attempt.play(win.get(attempt.turns.size) else :wait)
    }
  }
}

test "the advice is right after any first dot, and any one move off the planned solution" {
  set_time_limit(180s)
  survey = Survey(puzzle_of(Sign.all[each(0..Sign.all.size)]))
  all_wins = wins_of(survey.puzzle)
  for played in 0..=survey.puzzle.solution.size {
    var attempt = play_all(survey.puzzle.start, survey.puzzle.solution[..played])
    for move in grid.cells.map(cell => Move.plant(cell)) + [:wait] {
      if attempt.play(move) { expect_best_advice(survey, all_wins, attempt) }
      attempt.rewind(played)
    }
  }
}

test "the advice is right for someone who dawdles, sets out on any win, and then strays" {
  set_time_limit(120s)
  survey = Survey(puzzle_of(Sign.all[each(0..Sign.all.size)]))
  all_wins = wins_of(survey.puzzle)
  var rng = random.new(1)
  for win in all_wins {
    var attempt = play_all(
      survey.puzzle.start,
      List.filled(1 + rng.below(3), Move.wait) + win[..rng.below(win.size + 1)],
    )
    expect_best_advice(survey, all_wins, attempt)
    for _ in 0..=rng.below(20) {
      if not attempt.play(:plant(rng.below(grid.cell_count))) { _ = attempt.play(:wait) }
    }

    expect_best_advice(survey, all_wins, attempt)
  }
}

fn without_idle_waits(attempt: Attempt) -> List<Move> {
  attempt.turns.filter(turn => not turn.is_idle()).map(turn => turn.move)
}

// Takes a few turns at random, putting any dots in empty spaces.
fn stray(survey: Survey, edit attempt: Attempt, edit rng: random.Rng) {
  for _ in 0..rng.below(5) {
    free = survey.empty_spaces(plantings_of(attempt)).flat_map(space => survey.cells_in(space))
    if free.is_empty() or rng.below(3) == 0 {
      _ = attempt.play(:wait)
    } else {
      _ = attempt.play(:plant(free[rng.below(free.size)]))
    }
  }
}

test "at a made sign, following the advice wins, however soon the search gives up" {
  set_time_limit(180s)
  limit = each(0, 200, most_tries)
  var rng = random.new(1)
  for seed in 0..80 {
    survey = Survey(samples.random_sign(seed, 8).puzzle)
    var attempt = Attempt(survey.puzzle.start)
    stray(survey, edit attempt, edit rng)
    follow_hints(survey, edit attempt, limit)
  }
}

test "at a made sign, the advice keeps every turn that can still win" {
  set_time_limit(180s)
  seed = each(0..30)
  var rng = random.new(seed)
  survey = Survey(samples.random_sign(seed, 5).puzzle)
  all_wins =
    wins_of(survey.puzzle).map(win => without_idle_waits(play_all(survey.puzzle.start, win)))
  for _ in 0..40 {
    win = all_wins[rng.below(all_wins.size)]
    var attempt = play_all(survey.puzzle.start, win[..rng.below(win.size + 1)])
    stray(survey, edit attempt, edit rng)
    expect_best_advice(survey, all_wins, play_all(survey.puzzle.start, without_idle_waits(attempt)))
  }
}

test "a sign with eight spaces has just one win, and the advice gives it" {
  set_time_limit(120s)
  survey = Survey(samples.quilt().puzzle)
  dots = samples.eight_dots.map(((x, y)) => plant(x, y))
  expect survey.spaces.size == 8 and wins_of(survey.puzzle) == [dots]
  for played, dot in dots {
    expect advise(survey, play_all(survey.puzzle.start, dots[..played])) == :play(dot)
  }
}

test "after a long dawdle beside a walled-in space, the advice is to plant in it" {
  survey = Survey(samples.pocket().puzzle)
  attempt = play_all(survey.puzzle.start, samples.walling_in() + List.filled(2000, Move.wait))
  expect advise(survey, attempt) == :play(plant(10, 0))
}

// This sign was bred to make the search slow.
test "the advice still leads to a win at a sign where the search runs out of tries" {
  set_time_limit(120s)
  code = "0100010447486172640a0c17181923242531323d3e404a4c4d4f51535455565758595a5d5e6061636667696b6d6e7071727374767981878a8b8d8e909495989a9e9fa0a3a5a6a7aab1b2b3b4b5bec0c17ec3c3ae939cbfc3c3c3c350c3c3c3c3c3c3"
  survey = Survey(read_code(code)?.puzzle else panic("that isn't a sign"))
  var attempt = play_all(survey.puzzle.start, [plant(11, -6)] + List.filled(30, Move.wait))
  var search = Search { survey, played: 8, tries_left: most_tries / 8 }
  expect search.complete(plantings_of(attempt)) is none and search.tries_left == 0
  follow_hints(survey, edit attempt, most_tries)
}

import random
import ../signs/plans { puzzle_of }
import ../signs/samples { random_sign }
import ../signs/sign { Sign }
import ./all_wins { wins_of }
import ./coat { Coat }
import ./grid { neighbors }
import ./pictures { at, plant }
import ./playing { grow_out, play_all }
import ./survey { plantings_in }

// The turn on which a patch from one of these moves first reaches the tube, in a whole game.
fn turn_reached(game: Attempt, moves: [Move], tube: Cell) -> Int? {
  coats = game.turns.map(turn => turn.before) + [game.coat]
  alongside = try coats.find_where(coat => {
    neighbors(tube).any(cell => coat.marks[cell] is :patch(dot) and moves.has(:plant(dot)))
  })

  alongside + 1
}

// The tubes that end up between just two patches.
fn borders_of(coat: Coat) -> List<Cell> {
  grid.cells.filter(tube => coat.marks[tube] == :seam and patches_beside(coat, tube) == 2)
}

fn patches_beside(coat: Coat, tube: Cell) -> Int {
  Set.of(neighbors(tube).map(cell => coat.marks[cell]).filter(mark => mark.is_patch())).size
}

test "in every win, the chalk counts down to each border, and calls no dot early or late" {
  set_time_limit(120s)
  survey = Survey(puzzle_of(Sign.all[each(0..Sign.all.size)]))
  for win in wins_of(survey.puzzle) {
    game = grow_out(survey.puzzle.start, win)
    moves = game.turns.map(turn => turn.move)
    borders = borders_of(game.coat)
    var attempt = Attempt(survey.puzzle.start)
    for played, move in moves {
      marks = chalk_marks(survey, attempt, move)
      so_far = moves[..played + 1]
      expect marks.keys().sorted() == borders.filter(tube => {
        attempt.coat.marks[tube].is_open()
          and turn_reached(game, so_far, tube) is some(turn)
          and turn > played
      })

      for tube, mark in marks {
        if mark is :turns_left(turns) {
          expect turn_reached(game, so_far, tube) == played + turns
        } else {
          expect mark == :on_time and move != :wait
        }
      }

      expect attempt.play(move)
    }
  }
}

test "wherever and whenever a solution's last dot goes, it's called on time just when it wins" {
  set_time_limit(120s)
  survey = Survey(puzzle_of(Sign.all[each(0..Sign.all.size)]))
  solution = survey.puzzle.solution
  var attempt = Attempt(survey.puzzle.start)
  while survey.puzzle.flaws(attempt.coat).is_empty() {
    if survey.empty_spaces(plantings_of(attempt)) is [space] {
      for cell in survey.cells_in(space) {
        if not attempt.coat.allows(:plant(cell)) { continue }
        verdict = survey.puzzle.judge(grow_out(attempt.coat, [:plant(cell)]).coat)
        expect is_called_on_time(survey, attempt, cell) == (verdict == :hidden)
      }
    }

    expect attempt.play(solution[..solution.size - 1].get(attempt.turns.size) else :wait)
  }
}

fn is_called_on_time(survey: Survey, attempt: Attempt, cell: Cell) -> Bool {
  marks = chalk_marks(survey, attempt, :plant(cell)).values()
  marks.has(:on_time) and not marks.any(mark => mark is :early(_) | :late(_))
}

// Makes the move, and goes on in every way that plants only dots that are called on time.
fn expect_trust_repaid(survey: Survey, take attempt: Attempt, move: Move) {
  if not attempt.play(move) { return }
  empty_spaces = survey.empty_spaces(plantings_of(attempt))
  if empty_spaces.is_empty() {
    expect survey.puzzle.judge(grow_out(attempt.coat, []).coat) == :hidden
  } else if survey.puzzle.flaws(attempt.coat).is_empty() {
    if attempt.coat.is_growing() { expect_trust_repaid(survey, attempt, :wait) }
    for space in empty_spaces {
      for cell in survey.cells_in(space) {
        if is_called_on_time(survey, attempt, cell) {
          expect_trust_repaid(survey, attempt, :plant(cell))
        }
      }
    }
  }
}

test "after any first dot, filling the other spaces with dots that are called on time wins" {
  set_time_limit(180s)
  survey = Survey(puzzle_of(Sign.all[each(0..Sign.all.size)]))
  for cell in grid.cells {
    expect_trust_repaid(survey, Attempt(survey.puzzle.start), :plant(cell))
  }
}

test "a thick tube is counted, and timed on both of its sides" {
  survey = Survey(samples.thick_pole().puzzle)
  attempt = play_all(survey.puzzle.start, [plant(4, 1)])
  counted = chalk_marks(survey, attempt, :wait)
  expect counted.size == 9 and counted.get(at(6, 1)) == :turns_left(2)
  for (x, mark) in [(8, Chalk.on_time), (9, Chalk.late(1)), (11, Chalk.late(3))] {
    expect chalk_marks(survey, attempt, plant(x, 1)).values() == List.filled(18, mark)
  }
}

test "in wins at made signs, the counts come true, and no dot is called early or late" {
  set_time_limit(180s)
  seed = each(0..30)
  survey = Survey(random_sign(seed, 5).puzzle)
  var wins = wins_of(survey.puzzle), rng = random.new(seed)
  rng.shuffle(edit wins)
  for win in wins[..min(wins.size, 30)] {
    game = grow_out(survey.puzzle.start, win)
    moves = game.turns.map(turn => turn.move)
    var attempt = Attempt(survey.puzzle.start)
    for played, move in moves {
      marks = chalk_marks(survey, attempt, move)
      for tube in survey.puzzle.tubes.filter(it => attempt.coat.marks[it].is_open()) {
        reached = turn_reached(game, moves[..played + 1], tube)
        match marks.get(tube) {
          some(:turns_left(turns)) => expect reached == played + turns
          some(mark) => expect mark == :on_time and move != :wait
          none => expect (reached else 0) <= played or patches_beside(game.coat, tube) > 2
        }
      }

      expect attempt.play(move)
    }
  }
}

test "at made signs too, filling every later space on time wins" {
  set_time_limit(180s)
  survey = Survey(random_sign(each(0..30), 5).puzzle)
  for cell in grid.cells {
    expect_trust_repaid(survey, Attempt(survey.puzzle.start), :plant(cell))
  }
}

test "two dots in one space don't excuse a third from being late where they'd tie" {
  survey = Survey(puzzle_of(:lollipop))
  attempt = play_all(survey.puzzle.start, [plant(2, 1), plant(3, 5)])
  expect chalk_marks(survey, attempt, plant(12, 1)).get(at(6, 3)) == :late(4)
}

test "a last dot that would win after some waits is never late, and is early by just the fewest" {
  set_time_limit(180s)
  survey = Survey(random_sign(each(0..300), 8).puzzle)
  solution = survey.puzzle.solution
  dots = plantings_in(solution)

  // Every turn from the maker's last dot but one, until the growth stops or makes a flaw.
  var attempt = play_all(survey.puzzle.start, solution[..dots[dots.size - 2].turn])
  var turns: List<Attempt> = [attempt]
  while attempt.coat.is_growing() and survey.puzzle.flaws(attempt.coat).is_empty() {
    expect attempt.play(:wait)
    turns.push(attempt)
  }

  for cell in survey.cells_in(survey.empty_spaces(plantings_of(attempt))[0]) {
    wins = turns.map(it => {
      it.coat.allows(:plant(cell))
        and survey.puzzle.judge(grow_out(it.coat, [:plant(cell)]).coat) == :hidden
    })

    for index, now in turns {
      waits = wins[index..].find(true) else break
      verdict: Chalk = if waits == 0 { :on_time } else { :early(waits) }
      for _, mark in chalk_marks(survey, now, :plant(cell)) {
        if mark is not :turns_left(_) { expect mark == verdict }
      }
    }
  }
}

import ../signs/plans { puzzle_of }
import ../signs/sign { Sign }
import ./all_wins { wins_of }
import ./coat { Coat }
import ./grid { neighbors }

fn played_out(start: Coat, moves: [Move]) -> Attempt {
  var attempt = Attempt(start)
  for move in moves { expect attempt.play(move) }
  while attempt.coat.is_growing() { expect attempt.play(:wait) }
  attempt
}

// The turn on which a patch from one of these moves first reaches the tube, in a whole game.
fn turn_reached(game: Attempt, moves: [Move], tube: Cell) -> Int? {
  coats = game.turns.map(turn => turn.before) + [game.coat]
  alongside = try coats.find_where(coat => {
    neighbors(tube).any(cell => coat.marks[cell] is :patch(dot) and moves.has(:plant(dot)))
  })

  alongside + 1
}

// The tubes that end up between just two patches.
fn borders_of(coat: Coat) -> List<Cell> {
  grid.cells.filter(tube => {
    patches = neighbors(tube).map(cell => coat.marks[cell]).filter(mark => mark.is_patch())
    coat.marks[tube] == :seam and Set.of(patches).size == 2
  })
}

test "in every win, the chalk counts down to each border, and calls no dot early or late" {
  set_time_limit(120s)
  survey = Survey(puzzle_of(Sign.all[each(0..Sign.all.size)]))
  for win in wins_of(survey.puzzle) {
    game = played_out(survey.puzzle.start, win)
    moves = game.turns.map(turn => turn.move)
    borders = borders_of(game.coat)
    var attempt = Attempt(survey.puzzle.start)
    for played, move in moves {
      marks = chalk_marks(survey, attempt, move)
      so_far = moves[..played + 1]
      expect marks.keys().sorted() == borders.filter(tube => {
        attempt.coat.marks[tube].is_open()
          and turn_reached(game, so_far, tube) is some(turn)
          and turn > played
      })

      for tube, mark in marks {
        if mark is :turns_left(turns) {
          expect turn_reached(game, so_far, tube) == played + turns
        } else {
          expect mark == :on_time and move != :wait
        }
      }

      expect attempt.play(move)
    }
  }
}

test "wherever and whenever a solution's last dot goes, it's called on time just when it wins" {
  set_time_limit(120s)
  survey = Survey(puzzle_of(Sign.all[each(0..Sign.all.size)]))
  solution = survey.puzzle.solution
  var attempt = Attempt(survey.puzzle.start)
  while survey.puzzle.flaws(attempt.coat).is_empty() {
    if survey.empty_spaces(plantings_of(attempt)) is [space] {
      for cell in space {
        if not attempt.coat.allows(:plant(cell)) { continue }
        verdict = survey.puzzle.judge(played_out(attempt.coat, [:plant(cell)]).coat)
        expect is_called_on_time(survey, attempt, cell) == (verdict == :hidden)
      }
    }

    expect attempt.play(solution[..solution.size - 1].get(attempt.turns.size) else :wait)
  }
}

fn is_called_on_time(survey: Survey, attempt: Attempt, cell: Cell) -> Bool {
  marks = chalk_marks(survey, attempt, :plant(cell)).values()
  marks.has(:on_time) and not marks.any(mark => mark is :early(_) | :late(_))
}

// Makes the move, and goes on in every way that plants only dots that are called on time.
fn expect_trust_repaid(survey: Survey, take attempt: Attempt, move: Move) {
  if not attempt.play(move) { return }
  empty_spaces = survey.empty_spaces(plantings_of(attempt))
  if empty_spaces.is_empty() {
    expect survey.puzzle.judge(played_out(attempt.coat, []).coat) == :hidden
  } else if survey.puzzle.flaws(attempt.coat).is_empty() {
    expect_trust_repaid(survey, attempt, :wait)
    for space in empty_spaces {
      for cell in space {
        if is_called_on_time(survey, attempt, cell) {
          expect_trust_repaid(survey, attempt, :plant(cell))
        }
      }
    }
  }
}

test "after any first dot, filling the other spaces with dots that are called on time wins" {
  set_time_limit(180s)
  survey = Survey(puzzle_of(Sign.all[each(0..Sign.all.size)]))
  for cell in grid.cells {
    expect_trust_repaid(survey, Attempt(survey.puzzle.start), :plant(cell))
  }
}

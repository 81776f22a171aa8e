// Pins the hints and the chalk at the twelve signs, as checksums of what they were before the shop.
import crc
import random
import ../signs/plans { puzzle_of }
import ../signs/sign { Sign }
import ./all_wins { wins_of }
import ./attempt { Attempt }
import ./chalk { chalk_marks }
import ./coat { Move }
import ./grid
import ./playing { play_all }
import ./solver { advise }
import ./survey { Survey, plantings_of }

fn hints_along_every_win(survey: Survey) -> Text {
  var hints = ""
  for win in wins_of(survey.puzzle) {
    for played in 0..=win.size {
      hints.add(match advise(survey, play_all(survey.puzzle.start, win[..played])) {
        :play(:plant(cell)) => "{cell} "
        :play(:wait) => "wait "
        :rewind(turn_count) => "back{turn_count} "
      })
    }
  }

  hints
}

fn chalk_for_every_aim(survey: Survey, attempt: Attempt) -> Text {
  var chalked = ""
  for move in grid.cells.map(cell => Move.plant(cell)) + [:wait] {
    if not attempt.coat.allows(move) { continue }
    marks = chalk_marks(survey, attempt, move)
    for tube in survey.puzzle.tubes {
      chalked.add(match marks.get(tube) {
        some(:turns_left(turns)) => " {turns}"
        some(:early(turns)) => "-{turns}"
        some(:late(turns)) => "+{turns}"
        some(:on_time) => "="
        none => "."
      })
    }
  }

  chalked
}

// Each game sets out on the planned solution, and then puts dots in empty spaces at random.
fn chalk_in_random_games(survey: Survey, game_count: Int) -> Text {
  var chalked = "", rng = random.new(1)
  solution = survey.puzzle.solution
  for _ in 0..game_count {
    var attempt = play_all(survey.puzzle.start, solution[..rng.below(solution.size)])
    while survey.puzzle.flaws(attempt.coat).is_empty() {
      chalked.add(chalk_for_every_aim(survey, attempt))
      free = survey.empty_spaces(plantings_of(attempt)).flat_map(space => survey.cells_in(space))
      if free.is_empty() { break }
      if rng.below(4) == 0 or not attempt.play(:plant(free[rng.below(free.size)])) {
        expect attempt.play(:wait)
      }
    }
  }

  chalked
}

test "the twelve signs keep their hints" {
  set_time_limit(180s)
  sums = Sign.all.map(sign => crc.crc32(0, hints_along_every_win(Survey(puzzle_of(sign)))))
  expect sums == [
    1596592307, 1034293027, 3037756327, 434868400, 580834744, 401008913, 1857721811, 2960529540,
    2665270565, 1538749662, 2794257833, 1810222435,
  ]
}

test "the twelve signs keep their chalk" {
  set_time_limit(180s)
  sums = Sign.all.map(sign => crc.crc32(0, chalk_in_random_games(Survey(puzzle_of(sign)), 20)))
  expect sums == [
    3848926861, 1826584009, 213739563, 1885256521, 2019539258, 3722495386, 1100969946, 1818999135,
    1637102415, 1095335592, 1286928109, 2367255637,
  ]
}

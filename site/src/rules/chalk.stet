// Chalk marks on the tubes do the player's counting for them.
import ./attempt { Attempt }
import ./coat { Coat, Move }
import ./grid { Cell }
import ./puzzle { Puzzle }
import ./survey { Planting, Space, Survey, plantings_of }

pub type Chalk = turns_left(turns: Int) | on_time | early(turns: Int) | late(turns: Int)

// Each tube that a patch is heading for shows the turns until it gets there. If the move plants a
// dot, the tubes where its patch would meet another show how its timing compares.
pub fn chalk_marks(survey: Survey, attempt: Attempt, move: Move) -> Map<Cell, Chalk> {
  // Nothing is chalked over a patch or a seam.
  claim every tube, _ in result { attempt.coat.marks[tube] is :bare | :drip }

  var dots = plantings_of(attempt)
  var timings = Map<Cell, Chalk>()
  if move is :plant(cell)
      and survey.space_at(cell) is some(space)
      and not survey.has_dot(space, dots) {
    dot = Planting { cell, turn: attempt.turns.size + 1 }
    timings = timings_of(survey, attempt.coat, space, dots, dot)
    dots.push(dot)
  }

  var marks = counts(survey, dots, attempt.turns.size)
  for tube, mark in timings { marks[tube] = mark }
  marks.retain((tube, _) => attempt.coat.marks[tube].is_open())
  marks
}

fn counts(survey: Survey, dots: [Planting], played: Int) -> Map<Cell, Chalk> {
  var marks = Map<Cell, Chalk>()
  for tube, arrival in survey.first_arrivals(dots) {
    if arrival.turn > played { marks[tube] = :turns_left(arrival.turn - played) }
  }

  marks
}

// How a dot in an empty space is timed, at each tube where it would meet its rivals or should have.
fn timings_of(
  survey: Survey,
  coat: Coat,
  space: Space,
  rivals: [Planting],
  dot: Planting,
) -> Map<Cell, Chalk> {
  tubes = survey.tubes_near(space).filter(tube => coat.marks[tube].is_open())
  found = meetings(survey, tubes, rivals, dot)

  // A thick tube can be lit at more than one time, so its own timing may not be the dot's. With no
  // other dot to come, growing the coat settles it.
  is_last = survey.puzzle.may_be_thick and survey.empty_spaces(rivals).size == 1
  if is_last and fewest_waits(survey.puzzle, coat, dot.cell) is some(waits) {
    return Map.of(found.keys(), tube => (tube, timing(-waits)))
  }

  var timings = Map<Cell, Chalk>()
  for tube, meeting in found {
    timings[tube] = match meeting {
      :timed(lateness) => timing(lateness)
      :lost(misses) => timing(survey.nearest_miss(tube, rivals, dot, misses))
    }
  }

  timings
}

// A tube has just one lateness, unless it's lost and the dot could have met a rival in several
// ways.
type Meeting = timed(lateness: Int) | lost(misses: List<Int>)

// The borders that a dot would light, and the tubes that it would lose by its timing. A tube that a
// later dot might save is left out.
fn meetings(
  survey: Survey,
  tubes: [Cell],
  rivals: [Planting],
  dot: Planting,
) -> Map<Cell, Meeting> {
  var found = Map<Cell, Meeting>(), has_unmarked_loss = false
  for tube in tubes {
    if survey.is_plain_border(tube) {
      if survey.lateness_on_tube(tube, rivals, dot) is some(turns) { found[tube] = :timed(turns) }
      continue
    }

    match survey.outlook(tube, rivals + [dot]) {
      :lit if survey.borders.has(tube) and survey.outlook(tube, rivals) != :lit =>
        found[tube] = :timed(0)
      :lost => {
        misses = survey.misses(tube, rivals, dot)
        if misses.is_empty() { has_unmarked_loss = true } else { found[tube] = :lost(misses) }
      }
      else => {}
    }
  }

  // A thick tube can be lost with no dot ever marked early or late, and ticks would hide that.
  if has_unmarked_loss and survey.puzzle.may_be_thick { found.retain((_, it) => it != :timed(0)) }
  found
}

// How many waits it takes before a last dot in this cell would win, if it ever would.
fn fewest_waits(puzzle: Puzzle, take coat: Coat, cell: Cell) -> Int? {
  var waits = 0
  while coat.allows(:plant(cell)) and puzzle.flaws(coat).is_empty() {
    if grows_to_win(puzzle, coat.after(:plant(cell))) { return waits }
    if not coat.is_growing() { break }
    coat = coat.after(:wait)
    waits += 1
  }

  none
}

fn grows_to_win(puzzle: Puzzle, take coat: Coat) -> Bool {
  while coat.is_growing() and puzzle.flaws(coat).is_empty() { coat = coat.after(:wait) }
  puzzle.judge(coat) == :hidden
}

fn timing(lateness: Int) -> Chalk {
  if lateness == 0 { :on_time } else if lateness > 0 { :late(lateness) } else { :early(-lateness) }
}

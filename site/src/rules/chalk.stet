// Chalk marks on the tubes do the player's counting for them.
import ./attempt { Attempt }
import ./coat { Coat, Move }
import ./grid { Cell }
import ./puzzle { Puzzle }
import ./survey { Planting, Survey, plantings_of }

pub type Chalk = turns_left(turns: Int) | on_time | early(turns: Int) | late(turns: Int)

// Each tube that a patch is heading for shows the turns until it gets there. If the move plants a
// dot, the tubes where its patch would meet another show how its timing compares.
pub fn chalk_marks(survey: Survey, attempt: Attempt, move: Move) -> Map<Cell, Chalk> {
  // Nothing is chalked over a patch or a seam.
  claim every tube, _ in result { attempt.coat.marks[tube] is :bare | :drip }

  played = attempt.turns.size
  rivals = plantings_of(attempt)
  var marks = counts(survey, rivals, played)
  if move is :plant(cell)
      and survey.space_at(cell) is some(space)
      and not survey.has_dot(space, rivals) {
    dot = Planting { cell, turn: played + 1 }
    tubes = survey.tubes_near(space).filter(tube => attempt.coat.marks[tube].is_open())
    marks = counts(survey, copy rivals + [dot], played)

    // A thick tube can be lit at more than one time, so its own timing may not be the dot's. With
    // no other dot to come, growing the coat settles it.
    is_last = survey.puzzle.may_be_thick and survey.empty_spaces(rivals).size == 1
    waits = if is_last { fewest_waits(survey.puzzle, attempt.coat, cell) } else { none }
    for tube, lateness in meetings(survey, tubes, rivals, dot) {
      marks[tube] = timing(if waits is some(turns) { -turns } else { lateness })
    }
  }

  marks.retain((tube, _) => attempt.coat.marks[tube].is_open())
  marks
}

fn counts(survey: Survey, dots: [Planting], played: Int) -> Map<Cell, Chalk> {
  var marks = Map<Cell, Chalk>()
  for tube, arrival in survey.first_arrivals(dots) {
    if arrival.turn > played { marks[tube] = :turns_left(arrival.turn - played) }
  }

  marks
}

// The dot's lateness at each border that it would light, and at each tube that it would lose. A
// tube that a later dot might save is left out.
fn meetings(survey: Survey, tubes: [Cell], rivals: [Planting], dot: Planting) -> Map<Cell, Int> {
  var lateness = Map<Cell, Int>(), has_unmarked_loss = false
  for tube in tubes {
    if survey.is_plain_border(tube) {
      if survey.lateness_on(tube, rivals, dot) is some(turns) { lateness[tube] = turns }
      continue
    }

    match survey.outlook(tube, rivals + [dot]) {
      :lit if survey.borders.has(tube) and survey.outlook(tube, rivals) != :lit =>
        lateness[tube] = 0
      :lost if survey.lateness(tube, rivals, dot) is some(turns) => lateness[tube] = turns
      :lost => has_unmarked_loss = true
      else => {}
    }
  }

  // A thick tube can be lost with no dot ever marked early or late, and ticks would hide that.
  if has_unmarked_loss and survey.puzzle.may_be_thick { lateness.retain((_, turns) => turns != 0) }
  lateness
}

// How many waits it takes before a last dot in this cell would win, if it ever would.
fn fewest_waits(puzzle: Puzzle, take coat: Coat, cell: Cell) -> Int? {
  var waits = 0
  while coat.allows(:plant(cell)) and puzzle.flaws(coat).is_empty() {
    if grows_to_win(puzzle, coat.after(:plant(cell))) { return waits }
    if not coat.is_growing() { break }
    coat = coat.after(:wait)
    waits += 1
  }

  none
}

fn grows_to_win(puzzle: Puzzle, take coat: Coat) -> Bool {
  while coat.is_growing() and puzzle.flaws(coat).is_empty() { coat = coat.after(:wait) }
  puzzle.judge(coat) == :hidden
}

fn timing(lateness: Int) -> Chalk {
  if lateness == 0 { :on_time } else if lateness > 0 { :late(lateness) } else { :early(-lateness) }
}

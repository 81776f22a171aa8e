// Chalk marks on the tubes do the player's counting for them.
import ./attempt { Attempt }
import ./coat { Move }
import ./grid { Cell }
import ./survey { Planting, Survey, plantings_of }

pub type Chalk = turns_left(turns: Int) | on_time | early(turns: Int) | late(turns: Int)

// Each tube that a patch is heading for shows the turns until it gets there. If the move plants a
// dot, the tubes where its patch would meet another show how its timing compares.
pub fn chalk_marks(survey: Survey, attempt: Attempt, move: Move) -> Map<Cell, Chalk> {
  // Nothing is chalked over a patch or a seam.
  claim every tube, _ in result { attempt.coat.marks[tube] is :bare | :drip }

  played = attempt.turns.size
  dots = plantings_of(attempt)
  rivals = survey.first_arrivals(dots)

  var marks = Map<Cell, Chalk>()
  for tube, arrival in rivals {
    if arrival.turn > played { marks[tube] = :turns_left(arrival.turn - played) }
  }

  if move is :plant(cell) and survey.empty_spaces(dots).any(space => space.has(cell)) {
    dot = Planting { cell, turn: played + 1 }
    for tube, lateness in survey.missed_junctions(dots, dot) { marks[tube] = timing(lateness) }
    for tube, arrival in survey.arrivals(dot) {
      marks[tube] = match rivals.get(tube) {
        some(rival) => timing(arrival.lateness(rival))
        none => :turns_left(arrival.turn - played)
      }
    }
  }

  marks.retain((tube, _) => attempt.coat.marks[tube].is_open())
  marks
}

fn timing(lateness: Int) -> Chalk {
  if lateness == 0 { :on_time } else if lateness > 0 { :late(lateness) } else { :early(-lateness) }
}

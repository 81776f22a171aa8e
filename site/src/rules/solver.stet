// Finds a way to win from wherever the player has got to, so that a hint builds on their own dots.
// The survey proposes dots whose timing fits, and the real rules decide whether they win.
import ./attempt { Attempt }
import ./coat { Move }
import ./grid { Cell }
import ./puzzle { Puzzle }
import ./survey { Planting, Space, Survey, plantings_in }

// How many dots the search may try after turn 1. It gets half as many after turn 2, a third after
// turn 3 and so on, so that a hint is quick even if it has to look back through a long game.
const most_tries = 50_000

pub type Advice = play(move: Move) | rewind(turn_count: Size)

// Suggests a move, or else the latest turn from which the search can still find a win.
//
// A search that gives up can't send the player round in circles: the win that they were following
// is found again from the earlier turn, and they're only sent back to where they left it.
pub fn advise(survey: Survey, attempt: Attempt, limit: Int = most_tries) -> Advice {
  // Idle waits make no difference to a win, so they're left out, and are never advised.
  var moves = List<Move>(), turn_counts = List<Size>()
  for index, turn in attempt.turns {
    if turn.is_idle() { continue }
    moves.push(turn.move)
    turn_counts.push(index)
  }

  win = nearest_win(survey, moves, limit)
  for index, move in moves {
    if (win.get(index) else :wait) != move { return :rewind(turn_counts[index]) }
  }

  :play(win.get(moves.size) else :wait)
}

// The moves of a win that begins with as many of these as the search can keep.
fn nearest_win(survey: Survey, moves: [Move], limit: Int) -> List<Move> {
  for played in reverse 1..=moves.size {
    // Each dot has to have a space to itself.
    dots = plantings_in(moves[..played])
    if survey.empty_spaces(dots).size + dots.size != survey.spaces.size { continue }

    var search = Search { survey, played, tries_left: limit / played }
    if search.complete(dots) is some(win) { return win }
  }

  survey.puzzle.solution
}

type Search { survey: read Survey, played: Int, tries_left: Int }

// Adds a dot for each empty space.
fn Search.complete(edit self, dots: [Planting]) -> List<Move>? {
  if dots.size == @survey.spaces.size { return winning_moves(@survey.puzzle, dots) }
  for dot in @fewest_choices(dots) {
    if @complete(dots + [dot]) is some(win) { return win }
    if @tries_left == 0 { break }
  }

  none
}

// A tube that won't light unless another dot comes by this turn.
data Need { tube: Cell, turn: Int }

// A short list of dots, such that any win from here has one of them.
fn Search.fewest_choices(edit self, dots: [Planting]) -> List<Planting> {
  // Each set of empty spaces has its most urgent need.
  var needs = Map<List<Space>, Need>()
  for tube in @survey.puzzle.tubes {
    match @survey.outlook(tube, dots) {
      :lost => return []
      :unlit(turn) => {
        edit need = needs.get_or_insert(@survey.helpers(tube, dots), Need { tube, turn })
        if turn < need.turn { need = Need { tube, turn } }
      }
      :unreached | :lit => {}
    }
  }

  fewest_helpers = needs.keys().map(helpers => helpers.size).min() else return @walled_in(dots)
  var fewest: List<Planting>? = none
  for helpers in needs.keys().filter(it => it.size == fewest_helpers).sorted() {
    need = needs[helpers]
    survey = @survey
    choices = @fitting_dots(dots, helpers, cell => survey.last_chance(cell, need.tube, need.turn))
    if fewest is some(others) and others.size <= choices.size { continue }
    fewest = choices
  }

  fewest else []
}

// When no tube needs a dot, the empty spaces are walled in. The next dot can go in any of them, and
// there's nothing to gain by leaving it until after the walls have formed.
fn Search.walled_in(edit self, dots: [Planting]) -> List<Planting> {
  var last_turn = @played
  for dot in dots {
    for tube in @survey.puzzle.tubes {
      if @survey.arrival_at(tube, dot) is some(it) {
        last_turn = max(last_turn, it.turn + it.grace)
      }
    }
  }

  empty = @survey.empty_spaces(dots)
  @fitting_dots(dots, empty, _ => last_turn + 1).sorted_by(dot => -dot.turn)
}

// The dots that could yet go in these spaces without losing a tube, as far as the tries last.
fn Search.fitting_dots(
  edit self,
  dots: [Planting],
  spaces: [Space],
  last_turn: fn(Cell) -> Int,
) -> List<Planting> {
  var fitting = List<Planting>(), trial: List<Planting> = copy dots
  for space in spaces {
    tubes = @survey.tubes_near(space)
    for cell in @survey.cells_in(space) {
      if @survey.puzzle.start.marks[cell] == :drip { continue }
      for turn in @played + 1..=last_turn(cell) {
        if dots.any(dot => dot.turn == turn) { continue }
        if @tries_left == 0 { return fitting }
        @tries_left -= 1
        trial.push(Planting { cell, turn })
        if not tubes.any(tube => @survey.outlook(tube, trial) == :lost) {
          fitting.push(Planting { cell, turn })
        }

        trial.truncate(dots.size)
      }
    }
  }

  fitting
}

// Plays the dots out by the real rules, skipping any idle waits.
fn winning_moves(puzzle: Puzzle, dots: [Planting]) -> List<Move>? {
  var coat = puzzle.start, moves = List<Move>(), turn = 1
  while coat.is_growing() or dots.any(dot => dot.turn >= turn) {
    move = move_on(turn, dots)
    turn += 1
    if not coat.allows(move) { return none }
    if coat.idles(move) { continue }
    coat = coat.after(move)
    moves.push(move)
  }

  if puzzle.judge(coat) == :hidden { moves } else { none }
}

fn move_on(turn: Int, dots: [Planting]) -> Move {
  if dots.first_where(dot => dot.turn == turn) is some(dot) { :plant(dot.cell) } else { :wait }
}

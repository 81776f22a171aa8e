// The state of the game, and the only ways to change it.
import ./rules/attempt { Attempt }
import ./rules/coat { Move }
import ./rules/grid { Cell }
import ./signs/plans { puzzle_of }
import ./signs/sign { Sign }

pub var current_sign = Sign.lollipop
pub var history = Attempt(puzzle_of(@current_sign).start)

// The cell that the player is pointing at.
pub var aim: Cell? = none

pub live puzzle = puzzle_of(@current_sign)
pub live flaws = @puzzle.flaws(@history.coat)
pub live verdict = @puzzle.judge(@history.coat)

// The preview is of planting at the aim, if a dot can go there, and otherwise of waiting.
pub live aimed_move: Move = match @aim {
  some(cell) if @history.coat.allows(:plant(cell)) => :plant(cell)
  else => :wait
}

pub live preview = @history.coat.after(@aimed_move)

pub fn aim_at(cell: Cell?) { @aim = cell }

pub fn play(move: Move) { _ = @history.play(move) }

pub fn rewind(turn_count: Size) { @history.rewind(turn_count) }

pub fn undo() { rewind(max(@history.turns.size - 1, 0)) }

pub fn open(sign: Sign) {
  @current_sign = sign
  @history = Attempt(@puzzle.start)
  @aim = none
}

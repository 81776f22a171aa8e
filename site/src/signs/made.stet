// A sign that a player has made. It's kept as the moves that grew it, so it always has a solution.
import ../art/tubing { Gas }
import ../rules/coat { Coat, Move }
import ../rules/grid { Cell }
import ../rules/hide { Hide }
import ../rules/puzzle { Puzzle }

pub const max_dots = 8
pub const max_letters = 8

// Only `hang` makes one, whether it comes from the shop, a link or a save.
pub type MadeSign {
  pub readonly name: Text,
  pub readonly gas: Gas,
  pub readonly hide: Hide,
  pub readonly puzzle: Puzzle,
}
  // It can be won.
  claim @puzzle.start.grown_by(@puzzle.solution) is some(coat) and @puzzle.judge(coat) == :hidden
  // The shop could have hung it.
  claim is_name(@name) and dot_count(@puzzle.solution) <= 8
  claim @puzzle.start == @hide.bare_coat() and @puzzle.may_be_thick
  claim @puzzle.start.after_all(@puzzle.solution) is some(coat)
    and obstacle(coat) is none
    and @puzzle.tubes == coat.seams()

pub fn is_name(name: Str) -> Bool {
  1 <= name.size <= max_letters and name.bytes.all(byte => byte is 'A'..='Z' | 'a'..='z')
}

pub fn dot_count(moves: [Move]) -> Int { moves.count(move => move != :wait) }

// Why a coat can't be hung yet.
pub type Obstacle = uncovered | no_seam

pub fn obstacle(coat: Coat) -> Obstacle? {
  claim (result is none)
    == (every cell: Cell { coat.marks[cell] is :patch(_) | :seam | :outside }
      and any cell: Cell { coat.marks[cell] == :seam })

  if not coat.is_finished() { return :uncovered }
  if coat.marks.has(:seam) { none } else { :no_seam }
}

// Makes the sign that these moves grow. They run to the last turn, and leave out any idle waits.
pub fn hang(name: Str, gas: Gas, hide: Hide, moves: [Move]) -> MadeSign? {
  spec grown = hide.bare_coat().after_all(moves)
  claim (result is not none)
    == (is_name(name) and dot_count(moves) <= 8 and grown is some(end) and obstacle(end) is none)

  claim if result is some(sign) {
    sign.name == name
      and sign.gas == gas
      and sign.hide == hide
      and sign.puzzle.start == hide.bare_coat()
      and sign.puzzle.solution == moves
  }

  claim if result is some(sign) and grown is some(end) {
    every cell: Cell { sign.puzzle.tubes.has(cell) == (end.marks[cell] == :seam) }
  }

  if not is_name(name) or dot_count(moves) > max_dots { return none }
  start = hide.bare_coat()
  coat = try start.after_all(moves)
  if obstacle(coat) is not none { return none }
  puzzle = Puzzle { start, tubes: coat.seams(), solution: moves, may_be_thick: true }
  MadeSign { name, gas, hide, puzzle }
}

// The name, the color and the way that it was grown make no difference.
pub fn MadeSign.is_same_as(self, other: MadeSign) -> Bool {
  @hide == other.hide and @puzzle.tubes == other.puzzle.tubes
}

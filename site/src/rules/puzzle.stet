// A puzzle is a bare coat, and the tubes that its seams have to match.
import ./coat { Coat, Mark, Move }
import ./grid { Cell }

pub data Puzzle {
  start: Coat,
  tubes: List<Cell>,
  solution: List<Move>,
  // Whether a win may have patches meet head on. The plans are drawn so that none of theirs does.
  may_be_thick: Bool = false,
}

// A flaw can't be grown out, since neither a patch nor a seam ever changes.
pub type Flaw = buried_tube | stray_seam

pub type Verdict = unfinished | hidden | spotted

table flaw_of(mark: Mark, is_tube: Bool) -> Flaw? {
  :patch(_) | true  => :buried_tube
  :seam     | false => :stray_seam
  _         | _     => none
}

pub fn Puzzle.flaw_at(self, coat: Coat, cell: Cell) -> Flaw? {
  claim (result == :buried_tube) == (@tubes.has(cell) and coat.marks[cell] is :patch(_))
  claim (result == :stray_seam) == (not @tubes.has(cell) and coat.marks[cell] == :seam)

  flaw_of(coat.marks[cell], @tubes.has(cell))
}

pub fn Puzzle.flaws(self, coat: Coat) -> List<Cell> {
  claim every cell: Cell { result.has(cell) == (@flaw_at(coat, cell) is not none) }

  grid.cells.filter(cell => @flaw_at(coat, cell) is not none)
}

// Any finished coat wins if its seams are exactly the tubes, however it was grown. A flawed coat is
// spotted once it stops growing, since its seams may have walled in cells that it can never cover.
pub fn Puzzle.judge(self, coat: Coat) -> Verdict {
  claim (result == :hidden) == every cell: Cell {
    mark = coat.marks[cell]
    mark == :outside or if @tubes.has(cell) { mark == :seam } else { mark is :patch(_) }
  }

  claim (result == :spotted)
    == (not coat.is_growing() and any cell: Cell { @flaw_at(coat, cell) is not none })

  if coat.is_growing() { return :unfinished }
  for cell in 0..grid.cell_count {
    if @flaw_at(coat, cell) is not none { return :spotted }
  }

  if coat.is_finished() { :hidden } else { :unfinished }
}

// The page tells a player to undo as soon as there's a flaw. That never costs them a win.
pub proof fn flaws_are_final(puzzle: Puzzle, coat: Coat, move: Move, cell: Cell) {
  require coat.allows(move) and puzzle.flaw_at(coat, cell) is not none
  claim puzzle.flaw_at(coat.after(move), cell) is not none
  claim puzzle.judge(coat.after(move)) != :hidden
}

// In a winning coat, only a tube parts two patches, so each space between the tubes has just one.
// The hints, and the tests that check them, look for no other kind of win.
pub proof fn a_space_has_one_patch(puzzle: Puzzle, coat: Coat, a: Cell, b: Cell) {
  require puzzle.judge(coat) == :hidden and grid.neighbors(a).has(b)
  require coat.marks[a] != :outside and not puzzle.tubes.has(a)
  require coat.marks[b] != :outside and not puzzle.tubes.has(b)
  claim coat.marks[a] is :patch(_) and coat.marks[a] == coat.marks[b]
}

// Nobody is left waiting in a lost game: either it's over, or a wait moves it on.
pub proof fn a_lost_game_never_stalls(puzzle: Puzzle, coat: Coat, cell: Cell) {
  require puzzle.flaw_at(coat, cell) is not none
  claim puzzle.judge(coat) == :spotted or coat.after(:wait) != coat
}

pub fn Puzzle.uses_neck(self) -> Bool {
  grid.cells.any(cell => grid.is_on_neck(cell) and @start.marks[cell] != :outside)
}

// Reads a plan, which has a character and a space for each cell, and ends with the flank's last
// row. "." is bare hide, "#" is a tube, "~" is a drip, and "%" is a tube with a drip on it. A hex
// digit is bare hide where the solution plants a dot on that turn. On the turns between those, it
// waits.
pub fn from_plan(plan: Str) -> Puzzle {
  glyphs = read_glyphs(plan)
  Puzzle {
    start: Coat(glyphs.keys(), cells_showing(glyphs, "~%")),
    tubes: cells_showing(glyphs, "#%"),
    solution: read_solution(glyphs),
  }
}

fn read_glyphs(plan: Str) -> Map<Cell, u8> {
  lines = plan.lines()
  var glyphs = Map<Cell, u8>()
  for index, line in lines {
    y = grid.flank_rows - lines.size + index
    for at, glyph in line.bytes {
      if glyph == ' ' { continue }
      cell = grid.cell_at(at / 2, y) else panic("a plan is larger than the grid")
      glyphs[cell] = glyph
    }
  }

  glyphs
}

fn cells_showing(glyphs: Map<Cell, u8>, wanted: Str) -> List<Cell> {
  glyphs.keys().filter(cell => glyphs.get(cell) is some(glyph) and wanted.bytes.has(glyph))
}

fn read_solution(glyphs: Map<Cell, u8>) -> List<Move> {
  var moves = List<Move>()
  for turn in 1..16 {
    cell = cells_showing(glyphs, turn.hex(1)).first() else continue
    moves.grow_by(turn - 1 - moves.size, :wait)
    moves.push(:plant(cell))
  }

  moves
}

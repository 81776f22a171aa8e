// How a coat grows. Nothing here knows about signs, so the tubes can't affect the growth.
import json { Json }
import ./grid { Cell, cell_count, neighbors }

part symmetry

// What's in a cell. A patch is named after the cell of the dot that it grew from.
pub type Mark = outside | bare | drip | patch(dot: Cell) | seam

pub type Move = wait | plant(cell: Cell)
Move is Json

pub fn Mark.is_patch(self) -> Bool { self is :patch(_) }

// Whether the cell is still waiting to be covered.
pub fn Mark.is_open(self) -> Bool { self is :bare | :drip }

fn are_rivals(a: Mark, b: Mark) -> Bool { a.is_patch() and b.is_patch() and a != b }

pub type Coat { pub readonly marks: List<Mark> }
  claim @marks.size == cell_count
  // Two patches never touch.
  claim every cell: Cell {
    every other in neighbors(cell) { not are_rivals(@marks[cell], @marks[other]) }
  }
  // Every patch has its dot, so a new dot can't be mistaken for a part of an old patch.
  claim every cell: Cell {
    if @marks[cell] is :patch(dot) { @marks[dot] == :patch(dot) }
  }

// Makes a coat on which nothing has grown yet.
pub fn Coat.new(hide: [Cell], drips: [Cell]) -> Coat {
  claim every cell: Cell {
    mark = result.marks[cell]
    if hide.has(cell) {
      mark.is_open() and (mark == :drip) == drips.has(cell)
    } else {
      mark == :outside
    }
  }

  marks = List.filled_by(cell_count, cell => {
    if not hide.has(cell) { Mark.outside } else if drips.has(cell) { Mark.drip } else { Mark.bare }
  })

  Coat { marks }
}

// Whether a patch will spread to this cell on the next turn, or soak up its drip.
pub fn Coat.is_reached(self, cell: Cell) -> Bool {
  claim result
    == (@marks[cell] is :bare | :drip
      and any other in neighbors(cell) { @marks[other] is :patch(_) })

  @marks[cell].is_open() and neighbors(cell).any(other => @marks[other].is_patch())
}

pub fn Coat.is_growing(self) -> Bool {
  claim result == any cell: Cell { @is_reached(cell) }

  grid.cells.any(cell => @is_reached(cell))
}

pub fn Coat.is_finished(self) -> Bool { @marks.all(mark => not mark.is_open()) }

// A dot needs a dry, bare cell that no patch is about to take. Waiting needs only an
// unfinished coat.
pub fn Coat.allows(self, move: Move) -> Bool {
  claim if move == :wait {
    result == any cell: Cell { @marks[cell] is :bare | :drip }
  }

  claim if move is :plant(cell) {
    result
      == (@marks[cell] == :bare
        and every other in neighbors(cell) { @marks[other] is not :patch(_) })
  }

  match move {
    :wait => not @is_finished()
    :plant(cell) => @marks[cell] == :bare and not @is_reached(cell)
  }
}

// A wait while nothing is growing takes a turn, and changes nothing.
pub fn Coat.idles(self, move: Move) -> Bool { move == :wait and not @is_growing() }

// Whether two different patches are next to this cell.
spec fn Coat.is_between_patches(self, cell: Cell) -> Bool {
  any a in neighbors(cell) {
    any b in neighbors(cell) { are_rivals(@marks[a], @marks[b]) }
  }
}

// Whether a patch that's next to this cell would meet a new dot, or another patch, just beyond it.
// A tie there keeps them apart.
spec fn Coat.is_head_on(self, cell: Cell, move: Move) -> Bool {
  any beyond in neighbors(cell) {
    move == :plant(beyond)
      or (@marks[beyond] == :bare and not @is_between_patches(beyond) and any a in neighbors(cell) {
        any b in neighbors(beyond) { are_rivals(@marks[a], @marks[b]) }
      })
  }
}

// The whole rule of growth: whether this is what the cell holds after the move.
spec fn Coat.becomes(self, cell: Cell, move: Move, mark: Mark) -> Bool {
  if move == :plant(cell) { return mark == :patch(cell) }
  if not @is_reached(cell) { return mark == @marks[cell] }
  if @marks[cell] == :drip { return mark == :bare }
  if @is_between_patches(cell) or @is_head_on(cell, move) { return mark == :seam }
  mark is :patch(_) and any other in neighbors(cell) { @marks[other] == mark }
}

// That rule leaves the code no choice.
pub proof fn growth_is_predictable(coat: Coat, move: Move, cell: Cell, a: Mark, b: Mark) {
  require coat.becomes(cell, move, a) and coat.becomes(cell, move, b)
  claim a == b
}

// Plays one turn: the dot is planted, if there is one, and every older patch spreads a step.
pub fn Coat.after(self, move: Move) -> Coat {
  require move == :wait or @allows(move)

  claim every cell: Cell { @becomes(cell, move, result.marks[cell]) }

  // A dot starts as a patch of one cell.
  claim if move is :plant(dot) {
    every cell: Cell { (result.marks[cell] == :patch(dot)) == (cell == dot) }
  }

  // Only the dot and the cells that a patch reaches can change.
  claim every cell: Cell {
    if move != :plant(cell) and not @is_reached(cell) { result.marks[cell] == @marks[cell] }
  }

  // Whatever has grown stays as it is.
  claim every cell: Cell {
    if @marks[cell] is :patch(_) | :seam | :outside { result.marks[cell] == @marks[cell] }
  }

  // Next to a patch, a bare cell is covered at once, and a drip holds out for just this turn.
  claim every cell: Cell {
    if any other in neighbors(cell) { @marks[other] is :patch(_) } {
      (if @marks[cell] == :bare { result.marks[cell] is :patch(_) | :seam })
        and (if @marks[cell] == :drip { result.marks[cell] == :bare })
    }
  }

  // A patch spreads no more than one step.
  claim every cell: Cell {
    if move != :plant(cell) and result.marks[cell].is_patch() and not @marks[cell].is_patch() {
      any other in neighbors(cell) { @marks[other] == result.marks[cell] }
    }
  }

  // A tie always becomes seam.
  claim every cell: Cell {
    if @marks[cell] == :bare and @is_between_patches(cell) { result.marks[cell] == :seam }
  }

  // Patches that meet head on both give way, whichever is older and wherever it comes from.
  claim every cell: Cell {
    if @marks[cell] == :bare and @is_reached(cell) and @is_head_on(cell, move) {
      result.marks[cell] == :seam
    }
  }

  // Seam forms only where two patches meet.
  claim every cell: Cell {
    if result.marks[cell] == :seam {
      @marks[cell] == :seam or @is_between_patches(cell) or @is_head_on(cell, move)
    }
  }

  spread = List.filled_by(cell_count, cell => @spread_to(cell, move))

  // So far the only new seams are ties, so patches that now touch have met head on.
  prove every cell: Cell {
    if move != :plant(cell) and @marks[cell] == :bare {
      (spread[cell] == :seam) == @is_between_patches(cell)
    }
  }

  prove every cell: Cell {
    if move != :plant(cell) and spread[cell].is_patch() and spread[cell] != @marks[cell] {
      @marks[cell] == :bare and any other in neighbors(cell) { @marks[other] == spread[cell] }
    }
  }

  prove every cell: Cell {
    every other in neighbors(cell) {
      if @is_reached(cell) and are_rivals(spread[cell], spread[other]) { @is_head_on(cell, move) }
    }
  }

  marks = List.filled_by(cell_count, cell => {
    // Patches that meet head on have no cell to tie in, so each leaves seam where they'd touch.
    would_touch = neighbors(cell).any(other => are_rivals(spread[cell], spread[other]))
    if would_touch and @is_reached(cell) { Mark.seam } else { spread[cell] }
  })

  Coat { marks }
}

// The coat that a player gets by making these moves, if each is allowed.
pub spec fn Coat.grown_by(self, moves: [Move]) -> Coat? {
  last = moves.last() else return self
  before = try @grown_by(moves[..moves.size - 1])
  if before.allows(last) { before.after(last) } else { none }
}

// Plays each of the moves in turn. This is none if one is refused, or is an idle wait.
pub fn Coat.after_all(self, moves: [Move]) -> Coat? {
  claim if result is some(end) { @grown_by(moves) == end }

  var coat = self
  for played, move in moves {
    invariant @grown_by(moves[..played]) == coat

    if not coat.allows(move) or coat.idles(move) { return none }
    coat = coat.after(move)
  }

  coat
}

pub fn Coat.seams(self) -> List<Cell> {
  claim every cell: Cell { result.has(cell) == (@marks[cell] == :seam) }

  grid.cells.filter(cell => @marks[cell] == :seam)
}

// What a cell would hold after this turn, if patches were allowed to touch.
fn Coat.spread_to(self, cell: Cell, move: Move) -> Mark {
  if move == :plant(cell) { return :patch(cell) }
  if not @marks[cell].is_open() { return @marks[cell] }

  around = neighbors(cell)
  source = around.first_where(other => @marks[other].is_patch()) else return @marks[cell]
  if @marks[cell] == :drip { return :bare }

  is_tie = around.any(other => are_rivals(@marks[source], @marks[other]))
  if is_tie { :seam } else { @marks[source] }
}

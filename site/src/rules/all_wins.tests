// Lists every way to win a puzzle, for other tests to check the hints against. It shares nothing
// with the survey or the solver.
//
// Patches never touch, so a matching coat has one in each space between the tubes, and that patch
// grows just as it would alone. This tries every dot on every turn, gives up on a game only when a
// tube can no longer be lit, and lets the real rules judge the rest.
import ../signs/plans { puzzle_of }
import ../signs/sign { Sign }
import ./coat { Coat, Move }
import ./grid { Cell, cell_count, neighbors }
import ./puzzle { Puzzle }

// Each win that begins with a dot, as its moves up to the last dot.
pub fn wins_of(puzzle: Puzzle) -> List<List<Move>> {
  between_tubes =
    grid.cells.filter(cell => puzzle.start.marks[cell] != :outside and not puzzle.tubes.has(cell))
  spaces = Coat(between_tubes, grid.cells.filter(cell => puzzle.start.marks[cell] == :drip))
  growths = Map.of(
    grid.cells.filter(cell => spaces.allows(:plant(cell))),
    dot => (dot, lone_growth(spaces, dot)),
  )
  Search { puzzle, spaces, growths }.wins_after([], List.filled(cell_count, none))
}

// Each cell that a dot's patch covers, and how many turns after the planting.
fn lone_growth(spaces: Coat, dot: Cell) -> Map<Cell, Int> {
  var ages = Map<Cell, Int>(), coat = spaces.after(:plant(dot)), age = 0
  loop {
    for cell in grid.cells {
      if coat.marks[cell].is_patch() and not ages.has(cell) { ages[cell] = age }
    }

    if not coat.is_growing() { return ages }
    coat = coat.after(:wait)
    age += 1
  }
}

// `spaces` is her hide with the tubes cut out.
data Search { puzzle: Puzzle, spaces: Coat, growths: Map<Cell, Map<Cell, Int>> }

// The patch that will cover a cell, and the turn on which it does.
data Cover { dot: Cell, turn: Int }

fn Search.wins_after(self, moves: List<Move>, covers: List<Cover?>) -> List<List<Move>> {
  turn = moves.size + 1
  if not @puzzle.tubes.all(tube => @may_light(tube, covers, turn)) { return [] }
  if @growths.all((dot, _) => covers[dot] is not none) {
    return if is_win(@puzzle, moves) { [moves] } else { [] }
  }

  var wins = List<List<Move>>()
  for dot, growth in @growths {
    if covers[dot] is not none { continue }
    var with_dot = copy covers
    for cell, age in growth { with_dot[cell] = Cover { dot, turn: turn + age } }
    wins.append(@wins_after(moves + [:plant(dot)], with_dot))
  }

  // A walled-in space could be left for ever, so the waiting ends soon after the growth does.
  is_growing = covers.any(cover => cover is some(it) and it.turn + 2 >= turn)
  if is_growing { wins.append(@wins_after(moves + [:wait], covers)) }
  wins
}

// Whether the first patch to reach a tube could still meet another there. A space with no dot is
// taken to get one as soon, and as near, as could be.
fn Search.may_light(self, tube: Cell, covers: [Cover?], next_turn: Int) -> Bool {
  around = neighbors(tube)
  first = around.filter_map(cell => covers[cell]).min_by(cover => cover.turn) else return true
  deadline = first.turn + if @puzzle.start.marks[tube] == :drip { 2 } else { 1 }

  for near in around {
    // Patches can also meet head on, along two cells of tube.
    sources: List<Cell> = if @puzzle.tubes.has(near) { neighbors(near) } else { [near] }
    for cell in sources {
      if @spaces.marks[cell] == :outside { continue }
      rival = covers[cell] else Cover { dot: cell, turn: next_turn }
      is_in_time = rival.turn < deadline or (rival.turn == deadline and rival.dot == near)
      if rival.dot != first.dot and is_in_time { return true }
    }
  }

  false
}

fn is_win(puzzle: Puzzle, moves: [Move]) -> Bool {
  var coat = puzzle.start
  for move in moves {
    if not coat.allows(move) { return false }
    coat = coat.after(move)
  }

  while coat.is_growing() { coat = coat.after(:wait) }
  puzzle.judge(coat) == :hidden
}

// A separate search, by someone else, found the same numbers.
test "each sign has just this many wins" {
  set_time_limit(120s)
  counts = Sign.all.map(sign => wins_of(puzzle_of(sign)).size)
  expect counts == [250, 48, 14, 12, 17, 1, 2, 10, 18, 2, 6, 2]
}

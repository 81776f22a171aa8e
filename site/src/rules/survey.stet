// Works out when patches will reach the tubes, without growing them.
//
// The tubes cut her hide into spaces, and a matching coat has one patch in each. So the turn on
// which a patch reaches a tube depends only on its dot, and on the way there through its own space.
import ./attempt { Attempt }
import ./grid { Cell, neighbors }
import ./puzzle { Puzzle }

// A dot, and the turn on which it's planted, counting from 1.
pub data Planting { cell: Cell, turn: Int }

pub fn plantings_of(attempt: Attempt) -> List<Planting> {
  var plantings = List<Planting>()
  for index, turn in attempt.turns {
    if turn.move is :plant(cell) { plantings.push(Planting { cell, turn: index + 1 }) }
  }

  plantings
}

// A patch still makes a seam if it's no more than `grace` turns behind its rival. It gets one turn
// if the tube has a drip on it, and one if its dot is right beside the tube.
pub data Arrival { turn: Int, grace: Int }

// How many turns late this is for meeting a rival on the tube. It's negative if it's early.
pub fn Arrival.lateness(self, rival: Arrival) -> Int {
  gap = @turn - rival.turn
  if gap > 0 { max(gap - @grace, 0) } else { min(gap + rival.grace, 0) }
}

pub type Survey {
  pub readonly puzzle: Puzzle,
  pub readonly spaces: List<List<Cell>>,
  // The tubes that lie between just two spaces. The rest are junctions, where more meet.
  borders: Set<Cell>,
}

pub fn Survey.new(puzzle: Puzzle) -> Survey {
  var spaces = List<List<Cell>>()
  for cell in grid.cells {
    if is_in_a_space(puzzle, cell) and not spaces.any(space => space.has(cell)) {
      spaces.push(space_around(puzzle, cell))
    }
  }

  borders = puzzle.tubes.filter(tube => spaces.count(space => is_beside(space, tube)) == 2)
  Survey { puzzle, spaces, borders: Set.of(borders) }
}

fn is_beside(space: [Cell], tube: Cell) -> Bool { neighbors(tube).any(cell => space.has(cell)) }

fn is_in_a_space(puzzle: Puzzle, cell: Cell) -> Bool {
  puzzle.start.marks[cell] != :outside and not puzzle.tubes.has(cell)
}

fn space_around(puzzle: Puzzle, start: Cell) -> List<Cell> {
  var space: List<Cell> = [start], explored = 0
  while explored < space.size {
    for cell in neighbors(space[explored]) {
      if not space.has(cell) and is_in_a_space(puzzle, cell) { space.push(cell) }
    }

    explored += 1
  }

  space
}

// When the patch from this dot reaches each border of its space.
pub fn Survey.arrivals(self, dot: Planting) -> Map<Cell, Arrival> {
  var arrivals = Map<Cell, Arrival>()
  for cell, turn in @turns_reached(dot) {
    if @borders.has(cell) { arrivals[cell] = @arrival(dot, cell, turn) }
  }

  arrivals
}

fn Survey.arrival(self, dot: Planting, tube: Cell, turn: Int) -> Arrival {
  head_start = if neighbors(dot.cell).has(tube) { 1 } else { 0 }
  Arrival { turn, grace: @delay_at(tube) + head_start }
}

// A junction lights if any patch meets the first one there, and the others are free to be late.
// This gives the dot's lateness at each junction that it's the last chance to light, but won't.
pub fn Survey.missed_junctions(self, others: [Planting], dot: Planting) -> Map<Cell, Int> {
  still_empty = @empty_spaces(others + [dot])
  journeys = others.map(other => (other, @turns_reached(other)))

  var missed = Map<Cell, Int>()
  for tube, turn in @turns_reached(dot) {
    if not @puzzle.tubes.has(tube) or @borders.has(tube) { continue }
    if still_empty.any(space => is_beside(space, tube)) { continue }

    rivals = journeys
      .filter_map(((other, reached)) => @arrival(other, tube, try reached.get(tube)))
      .sorted_by(rival => rival.turn)
    arrival = @arrival(dot, tube, turn)
    in_order = (rivals + [arrival]).sorted_by(it => it.turn)
    is_lit = in_order[1..].any(later => later.lateness(in_order[0]) == 0)
    if not is_lit { missed[tube] = arrival.lateness(rivals[0]) }
  }

  missed
}

// The first of these dots' patches to reach each border.
pub fn Survey.first_arrivals(self, dots: [Planting]) -> Map<Cell, Arrival> {
  var firsts = Map<Cell, Arrival>()
  for dot in dots {
    for tube, arrival in @arrivals(dot) {
      edit first = firsts.get_or_insert(tube, arrival)
      if arrival.turn < first.turn { first = arrival }
    }
  }

  firsts
}

pub fn Survey.empty_spaces(self, dots: [Planting]) -> List<List<Cell>> {
  @spaces.filter(space => not dots.any(dot => space.has(dot.cell)))
}

// The turn on which the patch first reaches each cell of its space, and each tube around it.
fn Survey.turns_reached(self, dot: Planting) -> Map<Cell, Int> {
  var reached = Map<Cell, Int>(), covered = Heap<(Int, Cell)>()
  reached[dot.cell] = dot.turn
  covered.push((dot.turn, dot.cell), is_sooner)
  while covered.pop(is_sooner) is some((turn, source)) {
    for cell in neighbors(source) {
      if reached.has(cell) { continue }
      reached[cell] = turn + 1
      if is_in_a_space(@puzzle, cell) {
        covered.push((turn + 1 + @delay_at(cell), cell), is_sooner)
      }
    }
  }

  reached
}

fn is_sooner(a: (Int, Cell), b: (Int, Cell)) -> Bool { a.0 < b.0 }

fn Survey.delay_at(self, cell: Cell) -> Int {
  if @puzzle.start.marks[cell] == :drip { 1 } else { 0 }
}

// Works out when patches will reach the tubes, without growing them.
//
// The tubes cut her hide into spaces, and a matching coat has one patch in each. So the turn on
// which a patch reaches a tube depends only on its dot, and on the way there through its own space.
import ./attempt { Attempt, moves_of }
import ./coat { Move }
import ./grid { Cell, neighbors }
import ./puzzle { Puzzle }

part outlook

// A dot, and the turn on which it's planted, counting from 1.
pub data Planting { cell: Cell, turn: Int }

pub fn plantings_of(attempt: Attempt) -> List<Planting> { plantings_in(moves_of(attempt.turns)) }

pub fn plantings_in(moves: [Move]) -> List<Planting> {
  var plantings = List<Planting>()
  for index, move in moves {
    if move is :plant(cell) { plantings.push(Planting { cell, turn: index + 1 }) }
  }

  plantings
}

// A patch still makes a seam if it's no more than `grace` turns behind its rival. It gets one turn
// if the tube has a drip on it, and one if its dot is right beside the tube.
pub data Arrival { turn: Int, grace: Int }

// How many turns this is behind a rival at the same tube, beyond any grace. It's negative if it's
// ahead, and 0 if they'd meet there.
pub fn Arrival.turns_behind(self, rival: Arrival) -> Int {
  gap = @turn - rival.turn
  if gap > 0 { max(gap - @grace, 0) } else { min(gap + rival.grace, 0) }
}

// Spaces are numbered from 0, in the reading order of their first cells.
pub type Space = Int

pub type Survey {
  pub readonly puzzle: Puzzle,
  pub readonly spaces: List<Space>,
  space_cells: List<List<Cell>>,
  // The tubes that lie between two spaces, or beside just one because they're thick. The rest are
  // junctions, where more meet.
  pub readonly borders: Set<Cell>,
  // These have an entry for every cell.
  surroundings: List<Surroundings>,
  space_numbers: List<Space?>,
  // When a dot that's planted on turn 0 reaches each cell. The first index is the dot's cell.
  journeys: List<List<Arrival?>>,
}

// What's round a tube.
data Surroundings {
  sides: List<Space>,
  // The tubes across which a patch could meet another head on.
  facing: List<Cell>,
  // The spaces beside this tube or those. No other has any say in whether it lights.
  nearby: List<Space>,
}

pub fn Survey.new(puzzle: Puzzle) -> Survey {
  var space_cells = List<List<Cell>>()
  for cell in grid.cells {
    if is_in_a_space(puzzle, cell) and not space_cells.any(cells => cells.has(cell)) {
      space_cells.push(cells_joined_to(puzzle, cell))
    }
  }

  spaces = List.filled_by(space_cells.size, number => Int(number))
  space_numbers = grid.cells.map(cell => space_cells.find_where(cells => cells.has(cell)))
  surroundings = grid.cells.map(cell => surroundings_of(puzzle, space_numbers, cell))
  borders = Set.of(puzzle.tubes.filter(tube => surroundings[tube].sides.size <= 2))
  journeys = grid.cells.map(cell => journey_from(puzzle, space_numbers, cell))
  Survey { puzzle, spaces, space_cells, borders, surroundings, space_numbers, journeys }
}

fn surroundings_of(puzzle: Puzzle, space_numbers: [Space?], tube: Cell) -> Surroundings {
  facing =
    neighbors(tube).filter(cell => puzzle.may_be_thick and cell != tube and puzzle.tubes.has(cell))
  nearby = spaces_beside(space_numbers, copy facing + [tube])
  Surroundings { sides: spaces_beside(space_numbers, [tube]), facing, nearby }
}

fn spaces_beside(space_numbers: [Space?], tubes: [Cell]) -> List<Space> {
  var numbers = List<Space>()
  for tube in tubes {
    for cell in neighbors(tube) {
      if space_numbers[cell] is some(number) and not numbers.has(number) { numbers.push(number) }
    }
  }

  numbers.sorted()
}

// When the patch from this dot first reaches each cell of its space, and each tube around it.
fn journey_from(puzzle: Puzzle, space_numbers: [Space?], dot: Cell) -> List<Arrival?> {
  var reached: List<Arrival?> = List.filled(grid.cell_count, none)
  var covered = Heap<(Int, Cell)>()
  covered.push((0, dot), is_sooner)
  while covered.pop(is_sooner) is some((turn, source)) {
    for cell in neighbors(source) {
      if cell == dot or reached[cell] is not none { continue }
      (delay, head_start) = (delay_at(puzzle, cell), if source == dot { 1 } else { 0 })
      reached[cell] = Arrival { turn: turn + 1, grace: delay + head_start }
      if space_numbers[cell] is not none { covered.push((turn + 1 + delay, cell), is_sooner) }
    }
  }

  reached
}

fn delay_at(puzzle: Puzzle, cell: Cell) -> Int {
  if puzzle.start.marks[cell] == :drip { 1 } else { 0 }
}

// When the patch from this dot reaches a tube, if that's beside its space.
pub fn Survey.arrival_at(self, tube: Cell, dot: Planting) -> Arrival? {
  journey = try @journeys[dot.cell][tube]
  Arrival { turn: dot.turn + journey.turn, grace: journey.grace }
}

pub fn Survey.space_at(self, cell: Cell) -> Space? { @space_numbers[cell] }

pub fn Survey.cells_in(self, space: Space) -> [Cell] { @space_cells[space] }

pub fn Survey.has_dot(self, space: Space, dots: [Planting]) -> Bool {
  dots.any(dot => @space_numbers[dot.cell] == space)
}

pub fn Survey.empty_spaces(self, dots: [Planting]) -> List<Space> {
  @spaces.filter(space => not @has_dot(space, dots))
}

fn is_in_a_space(puzzle: Puzzle, cell: Cell) -> Bool {
  puzzle.start.marks[cell] != :outside and not puzzle.tubes.has(cell)
}

fn cells_joined_to(puzzle: Puzzle, start: Cell) -> List<Cell> {
  var cells: List<Cell> = [start], explored = 0
  while explored < cells.size {
    for cell in neighbors(cells[explored]) {
      if not cells.has(cell) and is_in_a_space(puzzle, cell) { cells.push(cell) }
    }

    explored += 1
  }

  cells
}

// When the patch from this dot reaches each border of its space.
pub fn Survey.arrivals(self, dot: Planting) -> Map<Cell, Arrival> {
  var arrivals = Map<Cell, Arrival>()
  for tube in @borders {
    if @arrival_at(tube, dot) is some(arrival) { arrivals[tube] = arrival }
  }

  arrivals
}

// The first of these dots' patches to reach each border.
pub fn Survey.first_arrivals(self, dots: [Planting]) -> Map<Cell, Arrival> {
  var firsts = Map<Cell, Arrival>()
  for dot in dots {
    for tube, arrival in @arrivals(dot) {
      edit first = firsts.get_or_insert(tube, arrival)
      if arrival.turn < first.turn { first = arrival }
    }
  }

  firsts
}

fn is_sooner(a: (Int, Cell), b: (Int, Cell)) -> Bool { a.0 < b.0 }

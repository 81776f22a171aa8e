import random
import ../signs/plans { puzzle_of }
import ../signs/samples { random_sign }
import ../signs/sign { Sign }
import ./coat { Coat }
import ./pictures { at }
import ./playing { grow_out, play_all }

test "each sign has a space for every dot of its solution" {
  counts = Sign.all.map(sign => Survey(puzzle_of(sign)).spaces.size)
  expect counts == [2, 3, 4, 5, 2, 4, 5, 5, 4, 3, 6, 5]
}

test "every tube has at least two spaces beside it, so a patch always has a rival there" {
  survey = Survey(puzzle_of(Sign.all[each(0..Sign.all.size)]))
  for tube in survey.puzzle.tubes {
    expect survey.spaces.count(space => neighbors(tube).any(it => survey.cells_in(space).has(it)))
      >= 2
  }
}

test "a drip on the way costs a turn" {
  survey = Survey(puzzle.from_plan(". ~ . # . . ."))
  expect survey.arrivals(Planting { cell: at(0, 8), turn: 1 }).get(at(3, 8))?.turn == 5
  expect survey.arrivals(Planting { cell: at(6, 8), turn: 1 }).get(at(3, 8))?.turn == 4
}

test "an arrival is the turn on which the real patch reaches the tube" (sign: Sign, pick: u8) {
  survey = Survey(puzzle_of(sign))
  drips = grid.cells.filter(cell => survey.puzzle.start.marks[cell] == :drip)
  for space in survey.spaces {
    cells = survey.cells_in(space)
    dry = cells.filter(cell => not drips.has(cell))
    dot = dry[Int(pick) % dry.size]
    var coats: List<Coat> = [Coat(cells, drips).after(:plant(dot))]
    while coats.last() is some(last) and last.is_growing() { coats.push(last.after(:wait)) }

    for tube, arrival in survey.arrivals(Planting { cell: dot, turn: 0 }) {
      alongside = coats.find_where(coat => neighbors(tube).any(cell => coat.marks[cell].is_patch()))
      expect alongside == arrival.turn - 1
    }
  }
}

test "two dots are on time exactly when their real seam lands on the tube" {
  strip = puzzle.from_plan(
    each(". . . . . # . . . . .", ". . . . . % . . . . .", ". . . . ~ # ~ . ~ . .")
  )
  first = Planting { cell: at(each(0..4), 8), turn: 1 }
  second = Planting { cell: at(each(6..11), 8), turn: each(2..9) }
  opening = [Move.plant(first.cell)] + List.filled(second.turn - 2, Move.wait)
  before = play_all(strip.start, opening).coat
  if not before.allows(:plant(second.cell)) { return }
  coat = grow_out(before, [:plant(second.cell)]).coat

  [mine] = Survey(strip).arrivals(second).values() else panic("there's one tube")
  [theirs] = Survey(strip).arrivals(first).values() else panic("there's one tube")
  expect (mine.turns_behind(theirs) == 0) == (strip.judge(coat) == :hidden)
}

fn is_win(puzzle: Puzzle, dots: [Planting]) -> Bool {
  var coat = puzzle.start, turn = 1
  while coat.is_growing() or dots.any(dot => dot.turn >= turn) {
    if dots.first_where(dot => dot.turn == turn) is some(dot) {
      if not coat.allows(:plant(dot.cell)) { return false }
      coat = coat.after(:plant(dot.cell))
    } else {
      coat = coat.after(:wait)
    }

    turn += 1
  }

  puzzle.judge(coat) == :hidden
}

test "at a made sign, every tube's outlook is lit just when the real coat wins" {
  set_time_limit(120s)
  var rng = random.new(1)
  for seed in 0..200 {
    survey = Survey(random_sign(seed, 8).puzzle)
    var win = plantings_of(play_all(survey.puzzle.start, survey.puzzle.solution))

    // This wanders from win to win, by moving one dot a little.
    for _ in 0..40 {
      var dots = copy win
      edit moved = dots[rng.below(dots.size)]
      moved.turn = max(moved.turn + rng.below(3) - 1, 1)
      next = neighbors(moved.cell)[rng.below(4)]
      if survey.puzzle.start.allows(:plant(next)) and not survey.puzzle.tubes.has(next) {
        moved.cell = next
      }

      if Set.of(dots.map(dot => dot.turn)).size < dots.size { continue }

      is_lit = survey.puzzle.tubes.all(tube => survey.outlook(tube, dots) == :lit)
      expect is_lit == is_win(survey.puzzle, dots)
      if is_lit { win = dots }

      some_of_win = win.filter(_ => rng.below(3) > 0)
      expect not survey.puzzle.tubes.any(tube => survey.outlook(tube, some_of_win) == :lost)
    }
  }
}

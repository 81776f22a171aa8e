import random
import test_tabs { BrowserTab, css }
import ../player { choose, click_cell, click_cells, drawn_at, grow, hang_as, open_game, open_shop, places, status, tab_to }
import ../rules/coat { Coat, Move }
import ../rules/pictures { plant }
import ../rules/puzzle { Puzzle }
import ../signs/plans { puzzle_of }
import ../signs/samples { eight_dots }
import ../signs/sign { Sign }

with test_tabs

test "the preview shows a tube that's about to light" {
  tab = open_game()
  click_cell(tab, 4, 4)
  tab.hover(drawn_at("square", 7, 4))
  expect places(tab, "next-seam").is_empty()
  click_cell(tab, 7, 4)
  expect places(tab, "next-seam") == [(6, 4)] and places(tab, "wrong").is_empty()
}

test "the preview warns of a tube that's about to be buried" {
  tab = open_game()
  click_cell(tab, 5, 4)
  expect places(tab, "next-patch") == [(5, 3), (4, 4), (6, 4), (5, 5)]
  expect places(tab, "wrong") == [(6, 4)]

  // A dot just across the tube would save it.
  tab.hover(drawn_at("square", 7, 4))
  expect places(tab, "next-seam") == [(6, 4)] and places(tab, "wrong").is_empty()
}

test "a cell that's walled in by seam stays bare, and doesn't hold up the end" {
  tab = open_game()
  click_cells(tab, [(0, 3), (1, 2), (2, 1)])
  grow(tab)
  expect tab.is_disabled("Let it grow") and places(tab, "next-patch").is_empty()
  expect status(tab).starts_with("Spotted!")
  click_cell(tab, 0, 1)
  expect not places(tab, "fur").has((0, 1)) and places(tab, "next-patch").is_empty()
}

// Something with this class shows at each wanted cell, and nowhere else. `places` is slow, so it's
// asked only to describe a failure.
fn expect_shown(tab: BrowserTab, class: Str, is_wanted: fn(Cell) -> Bool) {
  wanted =
    grid.cells.filter(cell => is_wanted(cell)).map(cell => (grid.column(cell), grid.row(cell)))
  spots = wanted.map(((x, y)) => ".board .{class}[transform='translate({x} {y})']")
  is_exact = tab.count(css(".board .{class}")) == wanted.size
    and (wanted.is_empty() or tab.texts(css(spots.join(", "))).size == wanted.size)
  if not is_exact { expect (class, places(tab, class)) == (class, wanted) }
  expect is_exact
}

fn is_mismatch(puzzle: Puzzle, coat: Coat, cell: Cell) -> Bool {
  if puzzle.tubes.has(cell) { coat.marks[cell] is :patch(_) } else { coat.marks[cell] == :seam }
}

fn expect_preview(tab: BrowserTab, puzzle: Puzzle, now: Coat, next: Coat) {
  covered = grid.cells.filter(cell => now.marks[cell] == :bare and next.marks[cell] != :bare)
  expect_shown(tab, "next-patch", cell => covered.has(cell) and next.marks[cell] != :seam)
  expect_shown(tab, "next-seam", cell => covered.has(cell) and next.marks[cell] == :seam)
  expect_shown(tab, "wrong", cell => covered.has(cell) and is_mismatch(puzzle, next, cell))
  expect_shown(tab, "next-soaked", cell => now.marks[cell] == :drip and next.marks[cell] == :bare)

  // Chalk and a spot or a star would be in each other's way.
  for tube in covered.filter(cell => puzzle.tubes.has(cell)) {
    expect tab.count(drawn_at("chalk", grid.column(tube), grid.row(tube))) == 0
  }

  expect_nothing_over(tab, "[class^='next-']", cell => now.marks[cell] != next.marks[cell])
  expect_nothing_over(tab, ".drip", cell => now.marks[cell] == :drip)
}

// Only what's hollow may be drawn later in the same cell.
fn expect_nothing_over(tab: BrowserTab, selector: Str, is_wanted: fn(Cell) -> Bool) {
  covers = grid.cells.filter(cell => is_wanted(cell)).map(cell => {
    here = "[transform='translate({grid.column(cell)} {grid.row(cell)})']"
    ".board > {selector}{here} ~ {here}:not(.aim):not(.next-soaked)"
  })

  expect covers.is_empty() or tab.count(css(covers.join(", "))) == 0
}

fn expect_coat(tab: BrowserTab, puzzle: Puzzle, coat: Coat) {
  expect_shown(tab, "fur", cell => coat.marks[cell] is :patch(_))
  expect_shown(tab, "dot", cell => coat.marks[cell] == :patch(cell))
  expect_shown(tab, "drip", cell => coat.marks[cell] == :drip)
  expect_shown(tab, "flaw", cell => is_mismatch(puzzle, coat, cell))

  seams = grid.cells.filter(cell => coat.marks[cell] == :seam)
  expect tab.attribute(css(".seams .glass"), "d") == shapes.line_through(seams, coat)
  expect tab.attribute(css(".board .broad .glass"), "d") == shapes.broad_line_through(seams, coat)
}

// Plays the moves, and then waits until growth stops, reading the whole board back at each turn. A
// move that the coat refuses is aimed at, and then replaced by a wait.
fn expect_drawn_game(sign: Sign, moves: [Move]) {
  puzzle = puzzle_of(sign)
  tab = open_game()
  choose(tab, sign.title)
  expect_shown(tab, "square", cell => puzzle.start.marks[cell] != :outside)
  expect_shown(tab, "tube", cell => puzzle.tubes.has(cell))

  var coat = puzzle.start, turn = 0
  while coat.is_growing() or (turn < moves.size and puzzle.judge(coat) == :unfinished) {
    move = moves.get(turn) else :wait
    target = if move is :plant(cell) {
      drawn_at("square", grid.column(cell), grid.row(cell))
    } else {
      "Wait"
    }

    next = coat.after(if coat.allows(move) { move } else { :wait })
    tab.hover(target)
    expect_preview(tab, puzzle, coat, next)
    if coat.allows(move) { tab.click(target) } else { tab.press("w") }
    expect_coat(tab, puzzle, next)
    coat = next
    turn += 1
  }

  expect_preview(tab, puzzle, coat, coat)
}

test "each turn of each sign's solution is previewed, and then drawn" {
  set_time_limit(180s)
  sign = Sign.all[each(0..Sign.all.size)]
  expect_drawn_game(sign, puzzle_of(sign).solution)
}

test "so is each turn of a game that's played at random" {
  set_time_limit(180s)
  sign = Sign.all[each(0..Sign.all.size)]
  squares = grid.cells.filter(cell => puzzle_of(sign).start.marks[cell] != :outside)
  var rng = random.new(sign.number())
  expect_drawn_game(sign, List.filled_by(12, _ => Move.plant(squares[rng.below(squares.size)])))
}

// The ways of getting ready to take a turn.
type Approach = tab_to_button | point_at_button | tab_to_board | arrow | point_at_cell | tap_cell

test "however keys, mouse and finger are mixed, the preview is of the step that a press takes" {
  set_time_limit(180s)
  var rng = random.new(each(0..4))
  puzzle = puzzle_of(:lollipop)
  coat = puzzle.start.after(plant(5, 4))
  tab = open_game()
  click_cell(tab, 5, 4)
  for _ in 0..25 {
    approach = Approach.all[rng.below(Approach.all.size)]
    button = ["Wait", "Let it grow"][rng.below(2)]

    // A tap on the cell that's already aimed at would be a press.
    others = [(7, 4), (8, 3), (9, 5)].filter(it => tab.count(drawn_at("aim", it.0, it.1)) == 0)
    (x, y) = others[rng.below(others.size)]
    square = drawn_at("square", x, y)
    match approach {
      :tab_to_button => tab_to(tab, button)
      :point_at_button => tab.hover(button)
      :tab_to_board => tab_to(tab, css(".board"), key: "shift+tab")
      :arrow => tab.press(["up", "down", "left", "right"][rng.below(4)])
      :point_at_cell => tab.hover(square)
      :tap_cell => tab.tap(square)
    }

    move: Move = match places(tab, "aim").map(((column, row)) => plant(column, row)) {
      _ if approach is :tab_to_button | :point_at_button => :wait
      [dot] if coat.allows(dot) => dot
      else => :wait
    }

    expect_preview(tab, puzzle, coat, coat.after(move))
    if move == :wait {
      expect tab.count(css(".timing, .tap-again, .on-time, .mistimed")) == 0
    }

    if rng.below(3) > 0 { continue }

    match approach {
      :tab_to_button | :tab_to_board | :arrow => tab.press("enter")
      :point_at_button => tab.click(button)
      :point_at_cell => tab.click(square)
      :tap_cell => tab.tap(square)
    }

    if move == :wait and approach is :tab_to_board | :arrow {
      expect_coat(tab, puzzle, coat)
    } else {
      expect_coat(tab, puzzle, coat.after(move))
      tab.press("z")
    }
  }
}

test "buried tubes and stray seams have different shapes, and the page says which is which" {
  tab = open_game()
  choose(tab, "Fish")
  click_cell(tab, 3, 4)
  expect tab.count(css(".flaw-key")) == 0
  click_cell(tab, 10, 4)
  expect tab.texts(css(".flaw-key li")) == ["A cross is a buried tube."]
  for _ in 0..7 { tab.click("Wait") }
  expect status(tab) == "Spotted! The marks show what gave her away. Undo, or start over."

  // The left patch gets round the top of the drips, so the seam is thin in the first two rows.
  thick_part = List.filled_by(14, index => (6 + index % 2, 2 + index / 2))
  expect places(tab, "stray") == [(7, 0), (7, 1)] + thick_part
  expect places(tab, "buried").filter(((x, _)) => x > 5) == List.filled_by(9, y => (8, Int(y)))
  expect tab.count(css(".board .stray polygon")) == 16
  expect tab.count(css(".buried polygon, .stray circle")) == 0
  expect tab.texts(css(".flaw-key li"))
    == ["A cross is a buried tube.", "A triangle is a stray seam."]
}

test "a thick seam is lit as one broad tube, with no rungs" {
  tab = open_game()
  choose(tab, "Fish")
  click_cell(tab, 3, 4)
  click_cell(tab, 10, 4)
  for _ in 0..7 { tab.click("Wait") }
  expect tab.attribute(css(".seams .glass"), "d") == "M7 0l0 1M7 0l0 -1M7 1l0 1"
  middle = tab.attribute(css(".board .broad .glass"), "d") else panic("there's no broad tube")
  expect middle.contains("M6.5 2.5") and middle.contains("M6.5 7.5")
}

test "an unlit broad tube is hollow, and is glazed with the grid" {
  tab = open_shop()
  click_cells(tab, eight_dots)
  grow(tab)
  hang_as(tab, "Quilt", color: "orange")
  click_cells(tab, eight_dots[..4])
  expect places(tab, "tube").filter(((x, y)) => x > 5 and y > 5)
    == [(7, 6), (8, 6), (7, 7), (8, 7), (7, 8), (8, 8)]

  middle = tab.attribute(css(".unlit .broad"), "d") else panic("there's no broad tube")
  expect middle.contains("M7.5 6.5") and middle.contains("L7.5 8")
  expect tab.attribute(css(".unlit"), "mask") == "url(#hollow)"
  expect tab.attribute(css("#hollow .bore"), "d") == middle
  expect tab.attribute(css(".glazing[stroke='url(#pane)']"), "d") == middle
}

test "wherever the focus and the mouse have been, a key takes only a step that's being previewed" {
  set_time_limit(180s)
  var rng = random.new(each(0..4))
  tab = open_game()
  click_cell(tab, 2, 4)
  for _ in 0..12 {
    tab.focus([Text("Wait"), Text("Let it grow"), css(".board")][rng.below(3)])
    for _ in 0..1 + rng.below(2) {
      square = drawn_at("square", [2, 8, 9][rng.below(3)], 4)
      tab.hover([square, square, Text("Wait"), Text("Hint")][rng.below(4)])
    }

    // One press may only bring a preview back, but then the next has to take it.
    for presses in 1..=2 {
      previewed = places(tab, "next-patch") + [(2, 4)]
      was_on_button = not tab.is_focused(css(".board"))
      tab.press(["enter", "space"][rng.below(2)])
      if tab.count(css(".played .turn")) > 1 {
        expect places(tab, "fur").sorted() == previewed.sorted()
        tab.press("z")
        break
      }

      expect presses == 1 or not was_on_button
    }
  }
}

// The next step is previewed, and a press takes the step that was previewed.
import random
import test_tabs { BrowserTab, css, wait }
import ./art/seams { line_through }
import ./player {
  choose, click_cell, drawn_at, grow, open_game, open_shop, places, press_all, status, tab_to,
  turn_counts,
}
import ./rules/coat { Coat, Move }
import ./rules/grid { Cell }
import ./rules/pictures { plant }
import ./rules/puzzle { Puzzle }
import ./signs/plans { puzzle_of }
import ./signs/sign { Sign }

with test_tabs

test "the next step is previewed, and then happens" {
  tab = open_game()
  click_cell(tab, 2, 4)
  expect places(tab, "fur") == [(2, 4)]
  expect places(tab, "next-patch") == [(2, 3), (1, 4), (3, 4), (2, 5)]
  tab.click("Wait")
  expect places(tab, "fur") == [(2, 3), (1, 4), (2, 4), (3, 4), (2, 5)]
}

test "the preview includes the seam that the aimed dot would make" {
  tab = open_game()
  click_cell(tab, 0, 4)
  tab.hover(drawn_at("square", 2, 4))
  expect places(tab, "next-patch") == [(0, 3), (2, 4), (0, 5)]
  expect places(tab, "next-seam.wrong") == [(1, 4)]
  click_cell(tab, 2, 4)
  expect tab.attribute(css(".seams .glass"), "d") == "M1 4h0"
  expect places(tab, "flaw") == [(1, 4)]
}

test "the preview wraps round the neck" {
  tab = open_game()
  choose(tab, "Lighthouse")
  click_cell(tab, 9, -6)
  expect places(tab, "next-patch") == [(10, -6), (12, -6), (9, -5)]
}

test "the preview shows a drip holding growth back" {
  tab = open_game()
  choose(tab, "Palm Tree")
  click_cell(tab, 10, 2)
  expect places(tab, "next-soaked") == [(9, 2)]
  expect places(tab, "next-patch") == [(10, 1), (11, 2), (10, 3)]
  tab.click("Wait")
  expect places(tab, "next-patch").has((9, 2)) and not places(tab, "drip").has((9, 2))
}

test "the preview shows a tube that's about to light" {
  tab = open_game()
  click_cell(tab, 4, 4)
  tab.hover(drawn_at("square", 7, 4))
  expect places(tab, "next-seam").is_empty()
  click_cell(tab, 7, 4)
  expect places(tab, "next-seam") == [(6, 4)] and places(tab, "wrong").is_empty()
}

test "the preview warns of a tube that's about to be buried" {
  tab = open_game()
  click_cell(tab, 5, 4)
  expect places(tab, "next-patch") == [(5, 3), (4, 4), (6, 4), (5, 5)]
  expect places(tab, "wrong") == [(6, 4)]

  // A dot just across the tube would save it.
  tab.hover(drawn_at("square", 7, 4))
  expect places(tab, "next-seam") == [(6, 4)] and places(tab, "wrong").is_empty()
}

test "the next step is read out as well as drawn" {
  tab = open_game()
  click_cell(tab, 0, 4)
  click_cell(tab, 2, 4)
  for (x, contents) in [(1, "seam"), (2, "patch"), (3, "about to be covered"), (4, "bare")] {
    tab.hover(drawn_at("square", x, 4))
    expect tab.texts(css(".flank .sr-only")) == ["column {x + 1}, row 5: {contents}"]
  }
}

test "the aim stays on her, goes round her neck, and is read out" {
  tab = open_game()
  choose(tab, "Flamingo")
  tab.hover(drawn_at("square", 8, 0))
  tab.press("up")
  expect places(tab, "aim") == [(8, 0)]
  for key in ["right", "up", "left", "left"] { tab.press(key) }
  expect places(tab, "aim") == [(11, -1)]
  expect tab.has_text(css(".flank .sr-only"), "column 12, neck row 1: bare, on a tube")
}

test "a finger aims with one tap and plants with the next" {
  tab = open_game()
  tab.tap(drawn_at("square", 3, 3))
  tab.tap(drawn_at("square", 2, 4))
  expect places(tab, "next-patch") == [(2, 4)] and places(tab, "fur").is_empty()
  tab.tap(drawn_at("square", 2, 4))
  expect places(tab, "fur") == [(2, 4)]
}

test "a finger's tap on Wait acts at once, and leaves the aimed dot ready to plant" {
  tab = open_game()
  tab.tap(drawn_at("square", 2, 4))
  tab.tap("Wait")
  expect places(tab, "next-patch") == [(2, 4)]
  tab.tap(drawn_at("square", 2, 4))
  expect tab.texts(css(".board .dot")) == ["2"]
}

test "while a wait is previewed, a tap on the aim shows the dot before it plants it" {
  tab = open_game()
  tab.tap(drawn_at("square", 2, 4))
  if each(true, false) { tab_to(tab, "Wait") } else { tab.hover("Wait") }
  expect places(tab, "next-patch").is_empty()
  tab.tap(drawn_at("square", 2, 4))
  expect places(tab, "next-patch") == [(2, 4)] and places(tab, "dot").is_empty()
  tab.tap(drawn_at("square", 2, 4))
  expect places(tab, "dot") == [(2, 4)]
}

test "the mouse previews a dot while Wait still has the focus from a click" {
  tab = open_game()
  click_cell(tab, 2, 4)
  tab.click("Wait")
  tab.hover(drawn_at("square", 8, 4))
  expect tab.is_focused("Wait") and places(tab, "next-patch").has((8, 4))
  expect tab.texts(css(".timing")) == ["A dot here would be right on time."]
  click_cell(tab, 8, 4)
  grow(tab)
  expect status(tab).starts_with("A perfect match.") and tab.count(css(".turn")) == 10
}

test "tabbing to Wait previews the wait, and that's what grows" {
  tab = open_game()
  press_all(tab, "right right right enter right right")
  expect places(tab, "next-patch").has((7, 4)) and places(tab, "next-seam") == [(6, 4)]
  tab_to(tab, "Wait")
  expect places(tab, "next-patch") == [(5, 3), (4, 4), (6, 4), (5, 5)]
  expect places(tab, "next-seam").is_empty() and places(tab, "wrong") == [(6, 4)]
  tab.press("enter")
  expect places(tab, "fur") == [(5, 3), (4, 4), (5, 4), (6, 4), (5, 5)]
  expect places(tab, "flaw") == [(6, 4)]
}

test "an arrow goes back from Wait to the aim, and Enter then plants there" {
  tab = open_game()
  press_all(tab, "right right right enter right right")
  tab_to(tab, "Wait")
  tab.press("right")
  expect places(tab, "aim") == [(8, 4)] and places(tab, "next-patch").has((8, 4))
  tab.press("enter")
  expect places(tab, "dot") == [(5, 4), (8, 4)]
}

test "a mouse that crosses Wait leaves the preview with whatever has the focus" {
  tab = open_game()
  press_all(tab, "right right right enter right right")
  is_on_wait = each(true, false)
  if is_on_wait { tab_to(tab, "Wait") }
  tab.hover("Wait")
  expect places(tab, "next-seam").is_empty() and places(tab, "aim") == [(7, 4)]
  expect tab.texts(css(".chalk")) == ["5", "4", "3", "2", "2", "3", "4", "5"]
  tab.hover("Hint")
  expect places(tab, "next-seam").is_empty() == is_on_wait
}

test "while the mouse previews a wait, Enter on the board shows the dot before it plants it" {
  tab = open_game()
  tab.press("right")
  tab.hover("Wait")
  expect places(tab, "next-patch").is_empty()
  tab.press("enter")
  expect places(tab, "next-patch") == [(3, 4)] and places(tab, "dot").is_empty()
  tab.press("enter")
  expect places(tab, "dot") == [(3, 4)]
}

test "while the mouse previews a dot, a key on Wait or Let it grow shows the wait before it acts" {
  (button, turns) = each(("Wait", 2), ("Let it grow", 5))
  key = each("enter", "space")
  tab = open_game()
  click_cell(tab, 2, 4)
  tab_to(tab, button)
  tab.hover(drawn_at("square", 9, 4))
  expect tab.texts(css(".timing")) == ["A dot here would be right on time."]
  tab.press(key)
  wait(3s)
  expect turn_counts(tab) == (1, 0) and tab.count(css(".timing")) == 0
  expect places(tab, "next-patch") == [(2, 3), (1, 4), (3, 4), (2, 5)]
  tab.press(key)
  wait(3s)
  expect turn_counts(tab) == (turns, 0) and places(tab, "dot") == [(2, 4)]
}

test "while the mouse previews a drip, Enter on Wait shows the wait before it acts" {
  tab = open_shop()
  tab.click("Set drips")
  tab.focus("Wait")
  tab.hover(drawn_at("square", 3, 3))
  for turns in [0, 1] {
    tab.press("enter")
    expect places(tab, "next-drip").is_empty() and turn_counts(tab) == (turns, 0)
  }
}

test "W, G, a click and a tap act at once, even while a dot is previewed" {
  (button, key) = each(("Wait", "w"), ("Let it grow", "g"))
  tab = open_game()
  click_cell(tab, 2, 4)
  tab_to(tab, button)
  tab.hover(drawn_at("square", 9, 4))
  match each(0..3) {
    0 => tab.press(key)
    1 => tab.click(button)
    else => tab.tap(button)
  }

  expect turn_counts(tab).0 >= 2 and places(tab, "dot") == [(2, 4)]
}

// Something with this class shows at each wanted cell, and nowhere else. `places` is slow, so it's
// asked only to describe a failure.
fn expect_shown(tab: BrowserTab, class: Str, is_wanted: fn(Cell) -> Bool) {
  wanted =
    grid.cells.filter(cell => is_wanted(cell)).map(cell => (grid.column(cell), grid.row(cell)))
  spots = wanted.map(((x, y)) => ".board .{class}[transform='translate({x} {y})']")
  is_exact = tab.count(css(".board .{class}")) == wanted.size
    and (wanted.is_empty() or tab.texts(css(spots.join(", "))).size == wanted.size)
  if not is_exact { expect (class, places(tab, class)) == (class, wanted) }
  expect is_exact
}

fn is_mismatch(puzzle: Puzzle, coat: Coat, cell: Cell) -> Bool {
  if puzzle.tubes.has(cell) { coat.marks[cell] is :patch(_) } else { coat.marks[cell] == :seam }
}

fn expect_preview(tab: BrowserTab, puzzle: Puzzle, now: Coat, next: Coat) {
  covered = grid.cells.filter(cell => now.marks[cell] == :bare and next.marks[cell] != :bare)
  expect_shown(tab, "next-patch", cell => covered.has(cell) and next.marks[cell] != :seam)
  expect_shown(tab, "next-seam", cell => covered.has(cell) and next.marks[cell] == :seam)
  expect_shown(tab, "wrong", cell => covered.has(cell) and is_mismatch(puzzle, next, cell))
  expect_shown(tab, "next-soaked", cell => now.marks[cell] == :drip and next.marks[cell] == :bare)

  // Chalk and a spot or a star would be in each other's way.
  for tube in covered.filter(cell => puzzle.tubes.has(cell)) {
    expect tab.count(drawn_at("chalk", grid.column(tube), grid.row(tube))) == 0
  }

  expect_nothing_over(tab, "[class^='next-']", cell => now.marks[cell] != next.marks[cell])
  expect_nothing_over(tab, ".drip", cell => now.marks[cell] == :drip)
}

// Only what's hollow may be drawn later in the same cell.
fn expect_nothing_over(tab: BrowserTab, selector: Str, is_wanted: fn(Cell) -> Bool) {
  covers = grid.cells.filter(cell => is_wanted(cell)).map(cell => {
    here = "[transform='translate({grid.column(cell)} {grid.row(cell)})']"
    ".board > {selector}{here} ~ {here}:not(.aim):not(.next-soaked)"
  })

  expect covers.is_empty() or tab.count(css(covers.join(", "))) == 0
}

fn expect_coat(tab: BrowserTab, puzzle: Puzzle, coat: Coat) {
  expect_shown(tab, "fur", cell => coat.marks[cell] is :patch(_))
  expect_shown(tab, "dot", cell => coat.marks[cell] == :patch(cell))
  expect_shown(tab, "drip", cell => coat.marks[cell] == :drip)
  expect_shown(tab, "flaw", cell => is_mismatch(puzzle, coat, cell))

  line = line_through(grid.cells.filter(cell => coat.marks[cell] == :seam), coat)
  expect tab.attribute(css(".seams .glass"), "d") == line.thin
  expect tab.attribute(css(".board .broad .glass"), "d") == line.broad
}

// Plays the moves, and then waits until growth stops, reading the whole board back at each turn. A
// move that the coat refuses is aimed at, and then replaced by a wait.
fn expect_drawn_game(sign: Sign, moves: [Move]) {
  puzzle = puzzle_of(sign)
  tab = open_game()
  choose(tab, sign.title)
  expect_shown(tab, "square", cell => puzzle.start.marks[cell] != :outside)
  expect_shown(tab, "tube", cell => puzzle.tubes.has(cell))

  var coat = puzzle.start, turn = 0
  while coat.is_growing() or (turn < moves.size and puzzle.judge(coat) == :unfinished) {
    move = moves.get(turn) else :wait
    target = if move is :plant(cell) {
      drawn_at("square", grid.column(cell), grid.row(cell))
    } else {
      "Wait"
    }

    next = coat.after(if coat.allows(move) { move } else { :wait })
    tab.hover(target)
    expect_preview(tab, puzzle, coat, next)
    if coat.allows(move) { tab.click(target) } else { tab.press("w") }
    expect_coat(tab, puzzle, next)
    coat = next
    turn += 1
  }

  expect_preview(tab, puzzle, coat, coat)
}

test "each turn of each sign's solution is previewed, and then drawn" {
  set_time_limit(180s)
  sign = Sign.all[each(0..Sign.all.size)]
  expect_drawn_game(sign, puzzle_of(sign).solution)
}

test "so is each turn of a game that's played at random" {
  set_time_limit(180s)
  sign = Sign.all[each(0..Sign.all.size)]
  squares = grid.cells.filter(cell => puzzle_of(sign).start.marks[cell] != :outside)
  var rng = random.new(sign.number())
  expect_drawn_game(sign, List.filled_by(12, _ => Move.plant(squares[rng.below(squares.size)])))
}

// The ways of getting ready to take a turn.
type Approach = tab_to_button | point_at_button | tab_to_board | arrow | point_at_cell | tap_cell

test "however keys, mouse and finger are mixed, the preview is of the step that a press takes" {
  set_time_limit(180s)
  var rng = random.new(each(0..4))
  puzzle = puzzle_of(:lollipop)
  coat = puzzle.start.after(plant(5, 4))
  tab = open_game()
  click_cell(tab, 5, 4)
  for _ in 0..25 {
    approach = Approach.all[rng.below(Approach.all.size)]
    button = ["Wait", "Let it grow"][rng.below(2)]

    // A tap on the cell that's already aimed at would be a press.
    others = [(7, 4), (8, 3), (9, 5)].filter(it => tab.count(drawn_at("aim", it.0, it.1)) == 0)
    (x, y) = others[rng.below(others.size)]
    square = drawn_at("square", x, y)
    match approach {
      :tab_to_button => tab_to(tab, button)
      :point_at_button => tab.hover(button)
      :tab_to_board => tab_to(tab, css(".board"), key: "shift+tab")
      :arrow => tab.press(["up", "down", "left", "right"][rng.below(4)])
      :point_at_cell => tab.hover(square)
      :tap_cell => tab.tap(square)
    }

    move: Move = match places(tab, "aim").map(((column, row)) => plant(column, row)) {
      _ if approach is :tab_to_button | :point_at_button => :wait
      [dot] if coat.allows(dot) => dot
      else => :wait
    }

    expect_preview(tab, puzzle, coat, coat.after(move))
    if move == :wait {
      expect tab.count(css(".timing, .tap-again, .on-time, .mistimed")) == 0
    }

    if rng.below(3) > 0 { continue }

    match approach {
      :tab_to_button | :tab_to_board | :arrow => tab.press("enter")
      :point_at_button => tab.click(button)
      :point_at_cell => tab.click(square)
      :tap_cell => tab.tap(square)
    }

    if move == :wait and approach is :tab_to_board | :arrow {
      expect_coat(tab, puzzle, coat)
    } else {
      expect_coat(tab, puzzle, coat.after(move))
      tab.press("z")
    }
  }
}

test "wherever the focus and the mouse have been, a key takes only a step that's being previewed" {
  set_time_limit(180s)
  var rng = random.new(each(0..4))
  tab = open_game()
  click_cell(tab, 2, 4)
  for _ in 0..12 {
    tab.focus([Text("Wait"), Text("Let it grow"), css(".board")][rng.below(3)])
    for _ in 0..1 + rng.below(2) {
      square = drawn_at("square", [2, 8, 9][rng.below(3)], 4)
      tab.hover([square, square, Text("Wait"), Text("Hint")][rng.below(4)])
    }

    // One press may only bring a preview back, but then the next has to take it.
    for presses in 1..=2 {
      previewed = places(tab, "next-patch") + [(2, 4)]
      was_on_button = not tab.is_focused(css(".board"))
      tab.press(["enter", "space"][rng.below(2)])
      if tab.count(css(".played .turn")) > 1 {
        expect places(tab, "fur").sorted() == previewed.sorted()
        tab.press("z")
        break
      }

      expect presses == 1 or not was_on_button
    }
  }
}

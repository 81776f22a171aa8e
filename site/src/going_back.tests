// Undo, redo and the timeline. Moving a dot has examples of its own, in moving.tests.
import random
import test_tabs { css, wait }
import ./player { choose, click_cell, drawn_at, open_game, places, turn_counts }
import ./rules/coat { Coat, Move }
import ./rules/grid
import ./rules/pictures { plant }
import ./signs/plans { puzzle_of }
import ./signs/sign { Sign }

with test_tabs

test "undo goes back a turn at a time, to the bare hide" {
  tab = open_game()
  click_cell(tab, 0, 4)
  tab.click("Wait")
  click_cell(tab, 9, 4)
  expect tab.texts(css(".board .dot")) == ["1", "3"]
  for expected in [4, 1, 0] {
    tab.click("Undo")
    expect tab.count(css(".fur")) == expected
  }

  expect tab.is_disabled("Undo")
}

test "the timeline goes back to just before a turn" {
  tab = open_game()
  click_cell(tab, 0, 4)
  tab.click("Wait")
  click_cell(tab, 9, 4)
  tab.click("Wait")
  expect tab.texts(css(".turn.planted")) == ["1", "3"]
  tab.click("Undo from turn 3, a dot")
  expect places(tab, "fur") == [(0, 3), (0, 4), (1, 4), (0, 5)]
}

test "every way of going back can be redone" {
  (button, undone) =
    each(("Undo", 1), ("Go back", 2), ("Undo from turn 2, a dot", 2), ("Start over", 3))
  tab = open_game()
  click_cell(tab, 2, 4)
  click_cell(tab, 12, 4)
  tab.click("Wait")
  tab.click("Hint")
  grown = places(tab, "fur")
  tab.click(button)
  for _ in 0..undone { tab.click("Redo") }
  expect places(tab, "fur") == grown and tab.is_disabled("Redo")
}

test "undone turns follow the played ones, and pressing one plays up to and including it" {
  tab = open_game()
  click_cell(tab, 0, 4)
  tab.click("Wait")
  click_cell(tab, 9, 4)
  grown = places(tab, "fur")
  tab.click("Wait")
  tab.press_in("Undo from turn 2, a wait", "enter")
  expect tab.is_focused("Redo through turn 2, a wait")
  expect tab.texts(css(".played ~ .undone")) == ["2", "3", "4"]
  tab.click("Redo through turn 3, a dot")
  expect places(tab, "fur") == grown and turn_counts(tab) == (3, 1)
}

test "the same move keeps the undone turns, and so does a refused one, but another drops them" {
  tab = open_game()
  click_cell(tab, 2, 4)
  click_cell(tab, 9, 4)
  for button in ["Wait", "Wait", "Start over"] { tab.click(button) }
  click_cell(tab, 2, 4)
  expect turn_counts(tab) == (1, 3)
  click_cell(tab, 3, 4)
  expect turn_counts(tab) == (1, 3)
  tab.click("Wait")
  expect turn_counts(tab) == (2, 0) and tab.is_disabled("Redo")
}

test "Let it grow redoes undone waits, and drops the rest when it comes to a dot" {
  tab = open_game()
  click_cell(tab, 0, 4)
  for _ in 0..2 { tab.click("Wait") }
  click_cell(tab, 9, 4)
  tab.click("Undo from turn 2, a wait")
  tab.click("Let it grow")
  for counts in [(2, 2), (3, 1), (4, 0)] {
    expect turn_counts(tab) == counts
    wait(270ms)
  }
}

type Step = plant | wait | undo | redo | press_turn | start_over | change_sign | reload

// A plain model of a sign's timeline: all of its moves, and how many of them are played.
data Line { moves: List<Move> = [], played: Int = 0 }

fn Line.coat(self, sign: Sign) -> Coat {
  var grown = puzzle_of(sign).start
  for move in @moves[..@played] { grown = grown.after(move) }
  grown
}

fn Line.play(edit self, sign: Sign, move: Move) {
  if not @coat(sign).allows(move) or puzzle_of(sign).judge(@coat(sign)) != :unfinished { return }
  if @moves.get(@played) is some(:plant(_)) and move != :wait { @moves[@played] = move }
  if @moves.get(@played) != move { @moves = @moves[..@played] + [move] }
  @played += 1
}

fn Line.redo_through(edit self, sign: Sign, turn: Int) {
  for index in @played..min(turn, @moves.size) {
    if @played == index { @play(sign, copy @moves[index]) }
  }
}

test "only a move, going back or a redo changes a sign's coat and its turns" {
  set_time_limit(180s)
  var rng = random.new(each(0..4)), sign = Sign.lollipop
  var lines = Sign.all.map(_ => Line {})
  tab = open_game()
  for _ in 0..60 {
    edit line = lines[Int(sign)]
    match Step.all[rng.below(Step.all.size)] {
      :plant => {
        (x, y) = (1 + rng.below(11), rng.below(9))
        click_cell(tab, x, y)
        line.play(sign, plant(x, y))
      }
      :wait => {
        tab.press("w")
        line.play(sign, :wait)
      }
      :undo => {
        tab.press("z")
        line.played = max(line.played - 1, 0)
      }
      :redo => {
        tab.press("y")
        line.redo_through(sign, line.played + 1)
      }
      :press_turn => {
        if line.moves.is_empty() { continue }
        turn = 1 + rng.below(line.moves.size)
        tab.click(css(".turn", text: "{turn}"))
        if turn > line.played { line.redo_through(sign, turn) } else { line.played = turn - 1 }
      }
      :start_over => {
        tab.press("r")
        line.played = 0
      }
      :change_sign => {
        sign = [Sign.lollipop, Sign.fish, Sign.boot][rng.below(3)]
        choose(tab, sign.title)
      }
      :reload => {
        tab.reload()
        choose(tab, sign.title)
      }
    }

    expected = lines[Int(sign)]
    expect turn_counts(tab) == (expected.played, expected.moves.size - expected.played)
    expect tab.count(css(".fur")) == expected.coat(sign).marks.count(mark => mark.is_patch())
  }
}

test "however its dots are moved, a sign's turns keep their numbers and cells" {
  set_time_limit(180s)
  sign = each(Sign.lollipop, Sign.fish, Sign.boot)
  var rng = random.new(sign.number()), line = Line {}
  tab = open_game()
  choose(tab, sign.title)
  for (x, y) in [(1, 1), (11, 7), (1, 7), (11, 1), (6, 4)] {
    click_cell(tab, x, y)
    line.play(sign, plant(x, y))
  }

  for _ in 0..8 {
    tab.press("w")
    line.play(sign, :wait)
  }

  for _ in 0..15 {
    line.played = rng.below(min(line.played, line.moves.count(move => move != :wait)))
    tab.click("Undo from turn {line.played + 1}, a dot")
    (x, y) = (1 + rng.below(11), rng.below(9))
    click_cell(tab, x, y)
    line.play(sign, plant(x, y))
    if rng.below(3) == 0 { tab.reload() }
    tab.click("Redo through turn {line.moves.size}, a wait")
    line.redo_through(sign, line.moves.size)

    expect turn_counts(tab) == (line.played, line.moves.size - line.played)
    for index, move in line.moves[..line.played] {
      :plant(cell) = move else continue
      expect tab.texts(drawn_at("dot", grid.column(cell), grid.row(cell))) == ["{index + 1}"]
    }
  }
}

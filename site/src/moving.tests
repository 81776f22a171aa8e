// Moving a dot, on the page.
import json
import test_tabs { BrowserTab, css }
import ./player {
  choose, click_cell, click_cells, grow, hang_as, is_hidden_on, open_game, open_shop, places,
  press_all, press_turn, status, turn_counts, your_signs,
}
import ./signs/samples

with test_tabs

test "a moved dot takes its turn, and the later dots are redone in their own cells" {
  tab = open_game()
  choose(tab, "Cocktail")
  click_cells(tab, [(1, 4), (11, 4), (6, 0)])
  tab.click("Start over")
  click_cell(tab, 0, 4)
  expect turn_counts(tab) == (1, 2)
  for _ in 0..2 { tab.click("Redo") }
  expect places(tab, "dot") == [(6, 0), (0, 4), (11, 4)]
  expect tab.texts(css(".dot[transform='translate(6 0)']")) == ["3"]
  grow(tab)
  expect is_hidden_on(tab, 11)
}

test "moving the first dot of a spotted coat lasts through a reload, and wins its hat" {
  tab = open_game()
  choose(tab, "Fish")
  click_cell(tab, 10, 1)
  tab.press("w")
  click_cell(tab, 7, 1)
  press_all(tab, "w w")
  click_cell(tab, 4, 0)
  press_all(tab, "w w")
  click_cells(tab, [(0, 3), (2, 8)])
  press_all(tab, "w w w")
  expect status(tab).starts_with("Spotted!") and turn_counts(tab) == (13, 0)
  press_turn(tab, 1)
  click_cell(tab, 11, 1)
  tab.reload()
  expect turn_counts(tab) == (1, 12)
  press_turn(tab, 13)
  expect is_hidden_on(tab, 13) and tab.texts(css(".rack small")) == ["1 of 12 hats eaten"]
}

test "a dot can be moved again and again, and its old cell is forgotten" {
  tab = open_game()
  choose(tab, "Flamingo")
  click_cells(tab, [(12, 4), (10, 4)])
  press_all(tab, "w w")
  click_cells(tab, [(8, 0), (2, 7), (7, 7)])
  press_turn(tab, 2)
  click_cell(tab, 10, 2)
  expect turn_counts(tab) == (2, 5)
  tab.click("Undo")
  expect turn_counts(tab) == (1, 6)
  tab.click("Redo")
  expect places(tab, "dot") == [(10, 2), (12, 4)]
  tab.click("Undo")
  click_cell(tab, 10, 3)
  press_turn(tab, 7)
  grow(tab)
  expect is_hidden_on(tab, 15)
}

test "a dot can be moved in Your street, and a wait then redoes the faded wait" {
  set_time_limit(120s)
  tab = open_shop()
  click_cells(tab, [(1, 4), (6, 4)])
  grow(tab)
  hang_as(tab, "Pole")
  click_cell(tab, 8, 2)
  tab.click("Wait")
  click_cell(tab, 2, 1)
  tab.click("Start over")
  click_cell(tab, 8, 1)
  if each(false, true) { tab.reload() }
  expect turn_counts(tab) == (1, 2)
  tab.click("Wait")
  expect turn_counts(tab) == (2, 1)
  tab.click("Redo")
  grow(tab)
  expect is_hidden_on(tab, 12) and your_signs(tab) == ["Pole*"]
}

test "a refused dot moves nothing, and a wait for a dot or a dot for a wait drops the faded turns" {
  tab = open_game()
  choose(tab, "Cocktail")
  click_cells(tab, [(0, 4), (11, 4), (6, 0)])
  press_turn(tab, 2)
  click_cell(tab, 1, 4)
  expect status(tab) == "A patch is about to cover that cell." and turn_counts(tab) == (1, 2)
  tab.click("Wait")
  expect turn_counts(tab) == (2, 0)
  click_cell(tab, 11, 4)
  press_turn(tab, 2)
  expect turn_counts(tab) == (1, 2) and tab.texts(css(".undone .planted")) == ["3"]
  click_cell(tab, 10, 4)
  expect turn_counts(tab) == (2, 0)
}

// Turn 3's dot, at (6, 0), has no room once the first dot has moved to this column of the top row.
fn crowd_third_dot(tab: BrowserTab, x: Int) {
  click_cells(tab, [(0, 4), (11, 4), (6, 0), (6, 8)])
  tab.click("Start over")
  click_cell(tab, x, 0)
}

test "a redo stops at a faded dot that has no room, says why, and keeps it through a reload" {
  tab = if each(true, false) { open_game() } else { open_shop() }
  (x, reason) =
    each((4, "A patch is about to cover that cell."), (6, "Something has already grown there."))
  notice =
    "Turn 3's dot can't be redone at column 7, row 1. {reason} Plant it somewhere else, or undo."
  crowd_third_dot(tab, x)
  tab.reload()
  expect turn_counts(tab) == (1, 3)
  press_turn(tab, 4)
  expect status(tab) == notice and turn_counts(tab) == (2, 2)
  tab.reload()
  tab.press("y")
  expect status(tab) == notice and turn_counts(tab) == (2, 2)
  expect places(tab, "dot") == [(x, 0), (11, 4)]
}

test "a faded dot that has no room can be moved too, or be given its room back" {
  (turn, x, top_row) = each((3, 8, [(4, 0), (8, 0)]), (1, 1, [(1, 0), (6, 0)]))
  tab = open_shop()
  crowd_third_dot(tab, 4)
  tab.click("Redo")
  expect status(tab) == "It can't be hung until every cell is covered."
  tab.click("Redo")
  if turn == 1 { press_turn(tab, 1) }
  click_cell(tab, x, 0)
  press_turn(tab, 4)
  expect status(tab) == "It can't be hung until every cell is covered."
  expect places(tab, "dot") == top_row[..] + [(11, 4), (6, 8)]
}

test "a redo stops at a win that comes sooner, and the turns that are left wait for an undo" {
  tab = open_game()
  click_cells(tab, [(12, 1), (9, 4)])
  for _ in 0..2 { grow(tab) }
  expect status(tab).starts_with("Spotted!") and turn_counts(tab) == (14, 0)
  press_turn(tab, 1)
  click_cell(tab, 2, 4)
  tab.press_in("Redo through turn 14, a wait", "enter")
  expect status(tab).starts_with("A perfect match.") and turn_counts(tab) == (9, 5)
  expect tab.texts(css(".rack small")) == ["1 of 12 hats eaten"]
  expect tab.is_disabled("Redo") and tab.is_disabled("Redo through turn 10, a wait")
  press_all(tab, "y z")
  expect turn_counts(tab) == (8, 6) and tab.is_enabled("Redo through turn 10, a wait")
}

test "a redo takes no turn after she's spotted, though a walled-in cell has room for the dot" {
  tab = open_game()
  saved = json.encode(samples.pocket().puzzle.solution)
  tab.store(:local, "games", "\{\"undone\":\{\"lollipop\":{saved}}}")
  tab.reload()
  press_turn(tab, 12)
  tab.press("y")
  expect status(tab).starts_with("Spotted!") and turn_counts(tab) == (10, 2)
}

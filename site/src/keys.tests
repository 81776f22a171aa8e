import test_tabs { css, wait }
import ./player { click_cell, open_game, places, press_all, status }

with test_tabs

test "a sign can be won with the keyboard alone" {
  tab = open_game()
  for key in "left left enter right right right right right right right space g".split(' ') {
    tab.press(key)
  }

  wait(3s)
  expect places(tab, "dot") == [(2, 4), (9, 4)]
  expect status(tab) == "A perfect match. Nothing here but signs!"

  // Keys have no disabled look, so they have to be harmless once the coat is finished.
  for key in ["w", "g", "h", "enter"] { tab.press(key) }
  expect tab.count(css(".turn")) == 9 and tab.is_visible("Next sign")
}

test "keys wait, undo and start over" {
  tab = open_game()
  for (key, turns) in [
    ("z", 0), ("w", 1), ("w", 2), ("w", 3), ("w", 4), ("z", 3), ("ctrl+z", 2), ("r", 0),
  ] {
    tab.press(key)
    expect tab.count(css(".played .turn")) == turns
  }
}

test "keys redo, a turn at a time" {
  redo_key = each("y", "ctrl+shift+z", "meta+shift+z")
  tab = open_game()
  press_all(tab, "right enter w w r")
  for covered in [1, 5, 13, 13] {
    tab.press(redo_key)
    expect tab.count(css(".fur")) == covered
  }
}

test "with nothing to redo, its keys neither clear a hint nor stop the growth" {
  redo_key = each("y", "ctrl+shift+z")
  tab = open_game()
  click_cell(tab, 2, 4)
  click_cell(tab, 9, 4)
  press_all(tab, "h {redo_key}")
  expect status(tab) == "So far, so good. Wait a turn."
  press_all(tab, "g {redo_key}")
  wait(3s)
  expect tab.is_visible("Next sign")
}

test "Enter on a button doesn't also plant a dot" {
  tab = open_game()
  tab.press("left")
  tab.press_in("Wait", "enter")
  expect places(tab, "dot").is_empty() and tab.count(css(".turn")) == 1
}

test "keys don't play while the rules are open, where the chalk can be turned off for good" {
  tab = open_game()
  click_cell(tab, 2, 4)
  tab.click("Rules")
  tab.press("w")
  expect tab.count(css(".turn")) == 1 and tab.count(css(".chalk")) == 9
  tab.click("Show chalk marks")
  tab.reload()
  click_cell(tab, 2, 4)
  expect tab.count(css(".chalk")) == 0
}

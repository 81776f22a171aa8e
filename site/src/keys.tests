import test_tabs { css, wait }
import ./art/hats { hat_at }
import ./player { choose, click_cell, drawn_at, open_game, places, press_all, status, tab_to, turn_counts }
import ./signs/sign { Sign }

with test_tabs

test "a sign can be won with the keyboard alone" {
  tab = open_game()
  for key in "left left enter right right right right right right right space g".split(' ') {
    tab.press(key)
  }

  wait(3s)
  expect places(tab, "dot") == [(2, 4), (9, 4)]
  expect status(tab) == "A perfect match. Nothing here but signs!"

  // Keys have no disabled look, so they have to be harmless once the coat is finished.
  for key in ["w", "g", "h", "enter"] { tab.press(key) }
  expect tab.count(css(".turn")) == 9 and tab.is_visible("Next sign")
}

test "keys wait, undo and start over" {
  tab = open_game()
  for (key, turns) in [
    ("z", 0), ("w", 1), ("w", 2), ("w", 3), ("w", 4), ("z", 3), ("ctrl+z", 2), ("r", 0),
  ] {
    tab.press(key)
    expect tab.count(css(".played .turn")) == turns
  }
}

test "keys redo, a turn at a time" {
  redo_key = each("y", "ctrl+shift+z", "meta+shift+z")
  tab = open_game()
  press_all(tab, "right enter w w r")
  for covered in [1, 5, 13, 13] {
    tab.press(redo_key)
    expect tab.count(css(".fur")) == covered
  }
}

test "with nothing to redo, its keys neither clear a hint nor stop the growth" {
  redo_key = each("y", "ctrl+shift+z")
  tab = open_game()
  click_cell(tab, 2, 4)
  click_cell(tab, 9, 4)
  press_all(tab, "h {redo_key}")
  expect status(tab) == "So far, so good. Wait a turn."
  press_all(tab, "g {redo_key}")
  wait(3s)
  expect tab.is_visible("Next sign")
}

test "Enter on a button doesn't also plant a dot" {
  tab = open_game()
  tab.press("left")
  tab.press_in("Wait", "enter")
  expect places(tab, "dot").is_empty() and tab.count(css(".turn")) == 1
}

test "the aim stays on her, goes round her neck, and is read out" {
  tab = open_game()
  choose(tab, "Flamingo")
  tab.hover(drawn_at("square", 8, 0))
  tab.press("up")
  expect places(tab, "aim") == [(8, 0)]
  for key in ["right", "up", "left", "left"] { tab.press(key) }
  expect places(tab, "aim") == [(11, -1)]
  expect tab.has_text(css(".flank .sr-only"), "column 12, neck row 1: bare, on a tube")
}

test "keys don't play while the rules are open, where the chalk can be turned off for good" {
  tab = open_game()
  click_cell(tab, 2, 4)
  tab.click("Rules")
  tab.press("w")
  expect tab.count(css(".turn")) == 1 and tab.count(css(".chalk")) == 9
  tab.click("Show chalk marks")
  tab.reload()
  click_cell(tab, 2, 4)
  expect tab.count(css(".chalk")) == 0
}

test "the next step is read out as well as drawn" {
  tab = open_game()
  click_cell(tab, 0, 4)
  click_cell(tab, 2, 4)
  for (x, contents) in [(1, "seam"), (2, "patch"), (3, "about to be covered"), (4, "bare")] {
    tab.hover(drawn_at("square", x, 4))
    expect tab.texts(css(".flank .sr-only")) == ["column {x + 1}, row 5: {contents}"]
  }
}

test "a hat's name can be read without a mouse" {
  tab = open_game()
  tab.press_in("Signs", "enter")
  expect tab.has_text(css(".tile", showing: "Cocktail"), "bowler")
}

test "only the hats have tooltips, and the list of signs names them all" {
  tab = open_game()
  click_cell(tab, 2, 4)
  tab.press_in("Signs", "enter")
  expect tab.count(css("main title, main [title]")) == tab.count(css(".trophy"))
  expect tab.texts(css(".tile small")) == Sign.all.map(sign => Text(hat_at(sign).title))
}

test "tabbing to Wait previews the wait, and that's what grows" {
  tab = open_game()
  press_all(tab, "right right right enter right right")
  expect places(tab, "next-patch").has((7, 4)) and places(tab, "next-seam") == [(6, 4)]
  tab_to(tab, "Wait")
  expect places(tab, "next-patch") == [(5, 3), (4, 4), (6, 4), (5, 5)]
  expect places(tab, "next-seam").is_empty() and places(tab, "wrong") == [(6, 4)]
  tab.press("enter")
  expect places(tab, "fur") == [(5, 3), (4, 4), (5, 4), (6, 4), (5, 5)]
  expect places(tab, "flaw") == [(6, 4)]
}

test "an arrow goes back from Wait to the aim, and Enter then plants there" {
  tab = open_game()
  press_all(tab, "right right right enter right right")
  tab_to(tab, "Wait")
  tab.press("right")
  expect places(tab, "aim") == [(8, 4)] and places(tab, "next-patch").has((8, 4))
  tab.press("enter")
  expect places(tab, "dot") == [(5, 4), (8, 4)]
}

test "a mouse that crosses Wait leaves the preview with whatever has the focus" {
  tab = open_game()
  press_all(tab, "right right right enter right right")
  is_on_wait = each(true, false)
  if is_on_wait { tab_to(tab, "Wait") }
  tab.hover("Wait")
  expect places(tab, "next-seam").is_empty() and places(tab, "aim") == [(7, 4)]
  expect tab.texts(css(".chalk")) == ["5", "4", "3", "2", "2", "3", "4", "5"]
  tab.hover("Hint")
  expect places(tab, "next-seam").is_empty() == is_on_wait
}

test "while the mouse previews a wait, Enter on the board shows the dot before it plants it" {
  tab = open_game()
  tab.press("right")
  tab.hover("Wait")
  expect places(tab, "next-patch").is_empty()
  tab.press("enter")
  expect places(tab, "next-patch") == [(3, 4)] and places(tab, "dot").is_empty()
  tab.press("enter")
  expect places(tab, "dot") == [(3, 4)]
}

test "the rules say how to preview the wait that W takes at once" {
  tab = open_game()
  tab.click("Rules")
  expect tab.has_text(css(".help"), "Aiming at a covered cell previews a wait.")
}

test "the rules explain the flaws' shapes, the shop, Your street and links" {
  tab = open_game()
  tab.click("Rules")
  for words in ["A triangle is a stray seam.", "The shop", "Hang it", "Your street", "Copy link"] {
    expect tab.has_text(css(".help"), words)
  }
}

test "while the mouse previews a dot, a key on Wait or Let it grow shows the wait before it acts" {
  (button, turns) = each(("Wait", 2), ("Let it grow", 5))
  key = each("enter", "space")
  tab = open_game()
  click_cell(tab, 2, 4)
  tab_to(tab, button)
  tab.hover(drawn_at("square", 9, 4))
  expect tab.texts(css(".timing")) == ["A dot here would be right on time."]
  tab.press(key)
  wait(3s)
  expect turn_counts(tab) == (1, 0) and tab.count(css(".timing")) == 0
  expect places(tab, "next-patch") == [(2, 3), (1, 4), (3, 4), (2, 5)]
  tab.press(key)
  wait(3s)
  expect turn_counts(tab) == (turns, 0) and places(tab, "dot") == [(2, 4)]
}

test "W, G, a click and a tap act at once, even while a dot is previewed" {
  (button, key) = each(("Wait", "w"), ("Let it grow", "g"))
  tab = open_game()
  click_cell(tab, 2, 4)
  tab_to(tab, button)
  tab.hover(drawn_at("square", 9, 4))
  match each(0..3) {
    0 => tab.press(key)
    1 => tab.click(button)
    else => tab.tap(button)
  }

  expect turn_counts(tab).0 >= 2 and places(tab, "dot") == [(2, 4)]
}

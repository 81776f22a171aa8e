import test_tabs { css, wait }
import ../player { choose, click_cell, click_cells, grow, hide_at_lollipop, open_game, places, status, title, turn_counts }

with test_tabs

test "the report counts the empty spaces and the lit tubes" {
  tab = open_game()
  expect status(tab) == "2 spaces need a dot. Plant one, or wait."
  click_cell(tab, 2, 4)
  expect status(tab) == "1 space needs a dot. Plant one, or wait."
  click_cell(tab, 9, 4)
  expect status(tab) == "Every space has its dot. Let it grow, and see."
  for lit in [0, 0, 1, 3, 5, 7] {
    tab.click("Wait")
    expect tab.texts(css(".tally")) == ["{lit} of 9 tubes lit"]
  }
}

test "a coat that isn't the planned one wins too" {
  tab = open_game()
  click_cell(tab, 12, 1)
  tab.click("Wait")
  click_cell(tab, 2, 1)
  grow(tab)
  expect status(tab) == "A perfect match. Nothing here but signs!"
  expect tab.is_disabled("Wait") and tab.is_disabled("Let it grow")
}

test "a win leads on to the next sign" {
  tab = open_game()
  hide_at_lollipop(tab)
  tab.click("Next sign")
  expect tab.texts(css(".address, .brief h2")) == ["Sundae Street · 2 of 12", "Cocktail"]
}

test "growth stops at the first flaw, and if it goes on she's spotted" {
  tab = open_game()
  click_cell(tab, 2, 4)
  grow(tab)
  expect places(tab, "flaw") == [(6, 4)]
  expect status(tab).starts_with("A patch has buried a tube.")
  grow(tab)
  expect status(tab).starts_with("Spotted!") and not tab.is_visible("Next sign")
  tab.click("Start over")
  expect places(tab, "flaw").is_empty() and places(tab, "fur").is_empty()
}

test "a stray seam is named as one" {
  tab = open_game()
  click_cell(tab, 0, 4)
  click_cell(tab, 2, 4)
  expect status(tab).starts_with("A seam has missed the tubes.")
}

test "a refused dot is explained, and costs no turn" {
  tab = open_game()
  choose(tab, "Palm Tree")
  click_cell(tab, 9, 1)
  expect status(tab) == "That's too wet to plant on."
  click_cell(tab, 2, 4)
  expect status(tab) == "1 space needs a dot. Plant one, or wait."
  click_cell(tab, 3, 4)
  expect status(tab) == "A patch is about to cover that cell."
  click_cell(tab, 2, 4)
  expect status(tab) == "Something has already grown there."
  expect tab.texts(css(".turn")) == ["1"]
}

test "undoing, taking a turn or asking for a hint stops the coat from growing by itself" {
  (button, counts) = each(("Undo", (2, 1)), ("Wait", (4, 0)), ("Hint", (3, 0)))
  tab = open_game()
  click_cell(tab, 0, 4)
  tab.click("Let it grow")
  wait(300ms)
  tab.click(button)
  wait(5s)
  expect turn_counts(tab) == counts
}

test "a coat that's growing by itself doesn't go on at the next sign" {
  tab = open_game()
  click_cell(tab, 0, 4)
  tab.click("Let it grow")
  choose(tab, "Cocktail")
  click_cell(tab, 0, 4)
  wait(5s)
  expect tab.count(css(".turn")) == 1
}

test "a win at the last sign leads back to the first hat that she hasn't eaten" {
  tab = open_game()
  hide_at_lollipop(tab)
  choose(tab, "Flamingo")
  click_cells(tab, [(12, 4), (10, 3)])
  for _ in 0..2 { tab.click("Wait") }
  click_cells(tab, [(8, 0), (2, 7), (7, 7)])
  grow(tab)
  tab.click("Next sign")
  expect title(tab) == "Cocktail"
}

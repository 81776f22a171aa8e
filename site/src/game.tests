// Taking turns at a sign, and going on to another.
import test_tabs { css, wait }
import ./player {
  choose, click_cell, click_cells, drawn_at, grow, hide_at_lollipop, open_game, places, status,
  title, turn_counts,
}

with test_tabs

test "the first sign is won as README.md shows" {
  tab = open_game()
  expect title(tab) == "Lollipop" and places(tab, "tube") == List.filled_by(9, y => (6, Int(y)))
  for (x, name) in [(2, "column 3, row 5"), (9, "column 10, row 5")] {
    click_cell(tab, x, 4)
    expect tab.texts(css(".flank .sr-only")) == ["{name}: patch"]
  }

  grow(tab)
  expect status(tab) == "A perfect match. Nothing here but signs!" and turn_counts(tab) == (9, 0)
}

test "a double click plants one dot, and takes one turn" {
  tab = open_game()
  tab.double_click(drawn_at("square", 2, 4))
  expect places(tab, "fur") == [(2, 4)]
}

test "a refused dot is explained, and costs no turn" {
  tab = open_game()
  choose(tab, "Palm Tree")
  click_cell(tab, 9, 1)
  expect status(tab) == "That's too wet to plant on."
  click_cell(tab, 2, 4)
  expect status(tab) == "1 space needs a dot. Plant one, or wait."
  click_cell(tab, 3, 4)
  expect status(tab) == "A patch is about to cover that cell."
  click_cell(tab, 2, 4)
  expect status(tab) == "Something has already grown there."
  expect tab.texts(css(".turn")) == ["1"]
}

test "a coat that isn't the planned one wins too" {
  tab = open_game()
  click_cell(tab, 12, 1)
  tab.click("Wait")
  click_cell(tab, 2, 1)
  grow(tab)
  expect status(tab) == "A perfect match. Nothing here but signs!"
  expect tab.is_disabled("Wait") and tab.is_disabled("Let it grow")
}

test "growth stops at the first flaw, and if it goes on she's spotted" {
  tab = open_game()
  click_cell(tab, 2, 4)
  grow(tab)
  expect places(tab, "flaw") == [(6, 4)]
  expect status(tab).starts_with("A patch has buried a tube.")
  grow(tab)
  expect status(tab).starts_with("Spotted!") and not tab.is_visible("Next sign")
  tab.click("Start over")
  expect places(tab, "flaw").is_empty() and places(tab, "fur").is_empty()
}

test "a cell that's walled in by seam stays bare, and doesn't hold up the end" {
  tab = open_game()
  click_cells(tab, [(0, 3), (1, 2), (2, 1)])
  grow(tab)
  expect tab.is_disabled("Let it grow") and places(tab, "next-patch").is_empty()
  expect status(tab).starts_with("Spotted!")
  click_cell(tab, 0, 1)
  expect not places(tab, "fur").has((0, 1)) and places(tab, "next-patch").is_empty()
}

test "undoing, taking a turn or asking for a hint stops the coat from growing by itself" {
  (button, counts) = each(("Undo", (2, 1)), ("Wait", (4, 0)), ("Hint", (3, 0)))
  tab = open_game()
  click_cell(tab, 0, 4)
  tab.click("Let it grow")
  wait(300ms)
  tab.click(button)
  wait(5s)
  expect turn_counts(tab) == counts
}

test "a redo stops the coat from growing by itself" {
  tab = open_game()
  hide_at_lollipop(tab)
  tab.click("Undo from turn 3, a wait")
  tab.click("Let it grow")
  tab.click("Redo")
  wait(5s)
  expect turn_counts(tab) == (4, 5)
}

test "a coat that's growing by itself doesn't go on at the next sign" {
  tab = open_game()
  click_cell(tab, 0, 4)
  tab.click("Let it grow")
  choose(tab, "Cocktail")
  click_cell(tab, 0, 4)
  wait(5s)
  expect tab.count(css(".turn")) == 1
}

test "another sign starts from a bare hide, with its own tubes and drips" {
  tab = open_game()
  click_cell(tab, 2, 4)
  choose(tab, "Palm Tree")
  expect places(tab, "fur").is_empty() and tab.is_disabled("Undo")
  expect places(tab, "tube")
    == [(5, 0), (5, 1), (5, 2), (5, 3), (6, 4), (7, 5), (7, 6), (7, 7), (7, 8)]
  expect places(tab, "drip")
    == [(9, 0), (9, 1), (9, 2), (9, 3), (9, 4), (10, 5), (10, 6), (10, 7), (10, 8)]
}

test "choosing the sign that she's already at keeps her coat" {
  tab = open_game()
  click_cell(tab, 2, 4)
  choose(tab, "Lollipop")
  expect places(tab, "fur") == [(2, 4)]
}

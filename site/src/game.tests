import test_tabs { css }
import ./player {
  choose, click_cell, click_cells, drawn_at, enter_shop, grow, open_shop, places, press_all, status,
  title, turn_counts,
}
import ./signs/samples { eight_dots }

with test_tabs

test "the shop has no tubes, flaws, chalk, hints or keeper" {
  tab = open_shop()
  click_cell(tab, 0, 4)
  tab.hover(drawn_at("square", 2, 4))
  expect places(tab, "next-seam") == [(1, 4)] and places(tab, "wrong").is_empty()
  click_cell(tab, 2, 4)
  tab.press("h")
  expect status(tab) == "It can't be hung until every cell is covered."
  grow(tab)
  expect tab.count(css(".tube, .flaw, .chalk, .hint, .keeper, .speech")) == 0
  expect not tab.is_visible("Hint") and tab.is_disabled("Wait")
  expect status(tab) == "Every cell is covered, and it's ready to hang."
}

test "a ninth dot is neither previewed nor planted in the shop, and the page says why" {
  tab = open_shop()
  click_cells(tab, eight_dots)
  tab.hover(drawn_at("square", 6, 3))
  expect not places(tab, "next-patch").has((6, 3))
  expect tab.texts(css(".tally")) == ["8 of 8 dots planted, so there's no room for another"]
  click_cell(tab, 6, 3)
  expect status(tab) == "A sign can have only eight dots." and turn_counts(tab) == (8, 0)
  grow(tab)
  expect turn_counts(tab) == (11, 0)

  choose(tab, "Lollipop")
  click_cells(tab, eight_dots[..] + [(6, 3)])
  expect places(tab, "dot").size == 9
}

test "the shop keeps its turns, played and undone, through a reload or a look at a sign" {
  tab = open_shop()
  click_cells(tab, [(1, 4), (6, 4)])
  press_all(tab, "w w z")
  if each(true, false) {
    tab.reload()
  } else {
    choose(tab, "Fish")
    click_cell(tab, 11, 1)
    enter_shop(tab)
  }

  expect title(tab) == "The shop" and places(tab, "dot") == [(1, 4), (6, 4)]
  expect turn_counts(tab) == (3, 1)
  tab.click("Redo")
  tab.click("Undo from turn 2, a dot")
  expect turn_counts(tab) == (1, 3)
}

test "a save can't bring a ninth dot into the shop" {
  tab = open_shop()
  saved = (eight_dots[..] + [(6, 3)]).map(((x, y)) => "\{\"plant\":{(y + 6) * 13 + x}}")
  (count, undone) = each((8, 8), (9, 0))
  tab.store(:local, "shop", "\{\"undone\":[{saved[..count].join(",")}]}")
  tab.reload()
  enter_shop(tab)
  expect turn_counts(tab) == (0, undone)
}

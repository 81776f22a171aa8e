import test_tabs { css }
import ../player {
  choose, click_cell, click_cells, grow, hang_as, open_game, open_shop, places, status,
}
import ../signs/samples { eight_dots }

with test_tabs

test "buried tubes and stray seams have different shapes, and the page says which is which" {
  tab = open_game()
  choose(tab, "Fish")
  click_cell(tab, 3, 4)
  expect tab.count(css(".flaw-key")) == 0
  click_cell(tab, 10, 4)
  expect tab.texts(css(".flaw-key li")) == ["A cross is a buried tube."]
  for _ in 0..7 { tab.click("Wait") }
  expect status(tab) == "Spotted! The marks show what gave her away. Undo, or start over."

  // The left patch gets round the top of the drips, so the seam is thin in the first two rows.
  thick_part = List.filled_by(14, index => (6 + index % 2, 2 + index / 2))
  expect places(tab, "stray") == [(7, 0), (7, 1)] + thick_part
  expect places(tab, "buried").filter(((x, _)) => x > 5) == List.filled_by(9, y => (8, Int(y)))
  expect tab.count(css(".board .stray polygon")) == 16
  expect tab.count(css(".buried polygon, .stray circle")) == 0
  expect tab.texts(css(".flaw-key li"))
    == ["A cross is a buried tube.", "A triangle is a stray seam."]
}

test "a thick seam is lit as one broad tube, with no rungs" {
  tab = open_game()
  choose(tab, "Fish")
  click_cell(tab, 3, 4)
  click_cell(tab, 10, 4)
  for _ in 0..7 { tab.click("Wait") }
  expect tab.attribute(css(".seams .glass"), "d") == "M7 0l0 1M7 0l0 -1M7 1l0 1"
  middle = tab.attribute(css(".board .broad .glass"), "d") else panic("there's no broad tube")
  expect middle.contains("M6.5 2.5") and middle.contains("M6.5 7.5")
}

test "an unlit broad tube is hollow, and is glazed with the grid" {
  tab = open_shop()
  click_cells(tab, eight_dots)
  grow(tab)
  hang_as(tab, "Quilt", color: "orange")
  click_cells(tab, eight_dots[..4])
  expect places(tab, "tube").filter(((x, y)) => x > 5 and y > 5)
    == [(7, 6), (8, 6), (7, 7), (8, 7), (7, 8), (8, 8)]

  middle = tab.attribute(css(".unlit .broad"), "d") else panic("there's no broad tube")
  expect middle.contains("M7.5 6.5") and middle.contains("L7.5 8")
  expect tab.attribute(css(".unlit"), "mask") == "url(#hollow)"
  expect tab.attribute(css("#hollow .bore"), "d") == middle
  expect tab.attribute(css(".glazing[stroke='url(#pane)']"), "d") == middle
}

import test_tabs { css }
import ../player { click_cell, open_game }

with test_tabs

test "the rules say how to preview the wait that W takes at once" {
  tab = open_game()
  tab.click("Rules")
  expect tab.has_text(css(".help"), "Aiming at a covered cell previews a wait.")
}

test "the rules explain the flaws' shapes, the shop, Your street and links" {
  tab = open_game()
  tab.click("Rules")
  for words in ["A triangle is a stray seam.", "The shop", "Hang it", "Your street", "Copy link"] {
    expect tab.has_text(css(".help"), words)
  }
}

test "the timeline's caption and Rules say how to move a dot" {
  tab = open_game()
  click_cell(tab, 2, 4)
  expect tab.has_text(css(".timeline small"), "To move a dot, go back to just before it and plant")
  tab.click("Rules")
  expect tab.has_text(css(".help"), "Move a dot, and keep the turns after it. Press its turn")
}

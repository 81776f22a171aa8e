import test_tabs { css }
import ../player { click_cell, open_game }

with test_tabs

test "a hat's name can be read without a mouse" {
  tab = open_game()
  tab.press_in("Signs", "enter")
  expect tab.has_text(css(".tile", showing: "Cocktail"), "bowler")
}

test "only the hats have tooltips, and the list of signs names them all" {
  tab = open_game()
  click_cell(tab, 2, 4)
  tab.press_in("Signs", "enter")
  expect tab.count(css("main title, main [title]")) == tab.count(css(".trophy"))
  expect tab.texts(css(".tile small")) == Sign.all.map(sign => Text(hat_at(sign).title))
}

// What the panel says of a sign, and where it leads after a win.
import json
import test_tabs { css }
import ../player {
  choose, click_cell, click_cells, follow_hints, grow, hide_at_lollipop, is_hidden_on, open_game,
  open_street, status, title,
}
import ../signs/samples
import ../signs/sign { Sign }

with test_tabs

test "the report counts the empty spaces and the lit tubes" {
  tab = open_game()
  expect status(tab) == "2 spaces need a dot. Plant one, or wait."
  click_cell(tab, 2, 4)
  expect status(tab) == "1 space needs a dot. Plant one, or wait."
  click_cell(tab, 9, 4)
  expect status(tab) == "Every space has its dot. Let it grow, and see."
  for lit in [0, 0, 1, 3, 5, 7] {
    tab.click("Wait")
    expect tab.texts(css(".tally")) == ["{lit} of 9 tubes lit"]
  }
}

test "a win leads on to the next sign" {
  tab = open_game()
  hide_at_lollipop(tab)
  tab.click("Next sign")
  expect tab.texts(css(".address, .brief h2")) == ["Sundae Street · 2 of 12", "Cocktail"]
}

test "a stray seam is named as one" {
  tab = open_game()
  click_cell(tab, 0, 4)
  click_cell(tab, 2, 4)
  expect status(tab).starts_with("A seam has missed the tubes.")
}

test "a win at the last sign leads back to the first hat that she hasn't eaten" {
  tab = open_game()
  hide_at_lollipop(tab)
  choose(tab, "Flamingo")
  click_cells(tab, [(12, 4), (10, 3)])
  for _ in 0..2 { tab.click("Wait") }
  click_cells(tab, [(8, 0), (2, 7), (7, 7)])
  grow(tab)
  tab.click("Next sign")
  expect title(tab) == "Cocktail"
}

test "a win at a made sign leads on to the next one, and never to the finale" {
  tab = open_street([samples.quilt(), samples.scarf()])
  tab.store(
    :local,
    "passed",
    json.object().texts("signs", Sign.all.map(it => Text(it.name))).finish(),
  )
  choose(tab, "Quilt")
  follow_hints(tab)
  expect is_hidden_on(tab, 11) and tab.count(css(".finale")) == 0
  expect tab.texts(css(".rack small")) == ["12 of 12 hats eaten"]
  tab.click("Next sign")
  expect title(tab) == "Scarf"
}

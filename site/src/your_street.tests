import test_tabs { css }
import ./player {
  choose, click_cell, click_cells, enter_shop, grow, hang_as, open_game, open_street, places,
  plant_mast, press_all, status, take_down, title, turn_counts, your_signs,
}
import ./signs/samples { column_five, pole_code }

with test_tabs

test "hanging the same sign again opens the one that's there, but a drip makes it another" {
  set_time_limit(120s)
  tab = open_street([samples.pole()])
  choose(tab, "Pole")
  plant_mast(tab)
  grow(tab)
  enter_shop(tab)
  plant_mast(tab)
  grow(tab)
  hang_as(tab, "Mast")
  expect title(tab) == "Pole" and your_signs(tab) == ["Pole*"] and turn_counts(tab) == (0, 0)

  enter_shop(tab)
  for control in ["Start over", "Set drips"] { tab.click(control) }
  click_cell(tab, 12, 4)
  expect turn_counts(tab) == (0, 0)
  tab.click("Set drips")
  plant_mast(tab)
  grow(tab)
  hang_as(tab, "Mast")
  expect places(tab, "tube") == column_five and places(tab, "drip") == [(12, 4)]
  expect title(tab) == "Mast" and your_signs(tab) == ["Pole*", "Mast"]
  take_down(tab, "Pole")
  tab.reload()
  expect your_signs(tab) == ["Mast"]
}

test "a damaged listing costs no other sign, and damaged turns don't cost their own" {
  tab = open_street([samples.pole(), samples.scarf(), samples.quilt()])
  choose(tab, "Quilt")
  press_all(tab, "w w z")
  choose(tab, "Scarf")
  click_cell(tab, 9, -1)
  code = code_of(samples.scarf())
  (key, text, listed) = each<(Text, Text, Text)>(
    ("listing/{code}", "not json", "Pole Quilt"),
    ("turns/{code}", `{"moves":[{"plant":999}],"undone":[]}`, "Pole Scarf Quilt"),
  )
  tab.store(:local, "street/{key}", text)
  tab.store(:local, "street/listing/{code.first_bytes(code.size - 2)}", `{"hung":1}`)
  tab.reload()
  expect title(tab) == "Lollipop" and your_signs(tab).join(" ") == listed
  choose(tab, "Quilt")
  expect turn_counts(tab) == (1, 1)
}

test "a sign is removed only once that's confirmed, and takes its turns and its mark along" {
  set_time_limit(120s)
  tab = open_street([samples.pole(), samples.scarf()])
  choose(tab, "Pole")
  plant_mast(tab)
  grow(tab)
  tab.click("Undo")
  take_down(tab, "Pole", answer: "Cancel")
  expect your_signs(tab) == ["Pole*", "Scarf"] and turn_counts(tab) == (11, 1)
  take_down(tab, "Pole")
  expect your_signs(tab) == ["Scarf"] and title(tab) == "Lollipop"

  enter_shop(tab)
  click_cells(tab, [(1, 4), (6, 4)])
  grow(tab)
  hang_as(tab, "Pole", color: "green")
  expect your_signs(tab) == ["Scarf", "Pole"] and turn_counts(tab) == (0, 0)
}

test "removing a sign that isn't open leaves the game where it is" {
  tab = open_game(address: "/#{pole_code}")
  click_cell(tab, 1, 4)
  choose(tab, "Fish")
  click_cell(tab, 11, 1)
  tab.click("Wait")
  take_down(tab, "Pole")
  expect title(tab) == "Fish" and turn_counts(tab) == (2, 0)
  tab.click("Signs")
  expect tab.texts(css(".made")) == ["Signs that you make, or that friends send, hang here."]
}

test "being spotted at a made sign earns no mark" {
  tab = open_game(address: "/#{pole_code}")
  click_cell(tab, 6, 4)
  grow(tab)
  expect turn_counts(tab) == (3, 0) and places(tab, "flaw") == [(4, 4)]
  grow(tab)
  expect status(tab).starts_with("Spotted!") and turn_counts(tab) == (10, 0)
  expect tab.texts(css(".speech")) == ["Homemade? Home-grown, more like!"]
  expect your_signs(tab) == ["Pole"]
}

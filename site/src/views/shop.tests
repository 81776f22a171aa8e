import test_tabs { css }
import ../player { choose, drawn_at, open_shop, places, plant, plant_all, press_all, turn_counts }

with test_tabs

test "drips can be set and cleared, and outlast a reload" {
  tab = open_shop()
  tab.click("Set drips")
  tab.hover(drawn_at("square", 3, 3))
  expect places(tab, "next-drip") == [(3, 3)] and places(tab, "next-patch").is_empty()
  plant_all(tab, [(3, 3), (12, 4), (5, 5), (3, 3)])
  tab.reload()
  expect places(tab, "drip") == [(12, 4), (5, 5)] and turn_counts(tab) == (0, 0)
}

test "giving up her neck clears the drips on it" {
  tab = open_shop()
  for switch in ["Use her neck", "Set drips"] { tab.click(switch) }
  plant_all(tab, [(9, -3), (5, 5)])
  expect tab.count(css(".square")) == 138
  tab.click("Use her neck")
  expect tab.count(css(".square")) == 113
  tab.click("Use her neck")
  expect places(tab, "drip") == [(5, 5)]
}

test "her hide can change only while no turn is played, and a change drops the undone turns" {
  tab = open_shop()
  tab.click("Set drips")
  tab.click("Wait")
  expect tab.is_disabled("Set drips") and tab.is_disabled("Use her neck")
  plant(tab, 3, 3)
  expect places(tab, "dot") == [(3, 3)] and places(tab, "drip").is_empty()

  tab.click("Start over")
  tab.click("Set drips")
  expect turn_counts(tab) == (0, 2)
  if each(true, false) { plant(tab, 12, 4) } else { tab.click("Use her neck") }
  expect turn_counts(tab) == (0, 0)
  tab.reload()
  expect tab.texts(css(".brief h2")) == ["The shop"] and turn_counts(tab) == (0, 0)
}

test "setting drips doesn't follow her out of the shop" {
  tab = open_shop()
  tab.click("Set drips")
  choose(tab, "Lollipop")
  tab.hover(drawn_at("square", 2, 4))
  expect places(tab, "next-patch") == [(2, 4)]
}

test "a drip can be set by keyboard" {
  tab = open_shop()
  tab.press_in("Set drips", "space")
  press_all(tab, "right right enter")
  expect places(tab, "drip") == [(4, 4)]
}

test "a finger aims with one tap and sets a drip with the next" {
  tab = open_shop()
  tab.tap("Set drips")
  for count in [0, 1] {
    tab.tap(drawn_at("square", 4, 4))
    expect places(tab, "drip").size == count
  }
}

import test_tabs { BrowserTab, css }
import ../player {
  choose, click_cell, click_cells, drawn_at, grow, open_shop, places, press_all, title, turn_counts,
}

with test_tabs

test "drips can be set and cleared, and outlast a reload" {
  tab = open_shop()
  tab.click("Set drips")
  tab.hover(drawn_at("square", 3, 3))
  expect places(tab, "next-drip") == [(3, 3)] and places(tab, "next-patch").is_empty()
  click_cells(tab, [(3, 3), (12, 4), (5, 5), (3, 3)])
  tab.reload()
  expect places(tab, "drip") == [(12, 4), (5, 5)] and turn_counts(tab) == (0, 0)
}

test "giving up her neck clears the drips on it" {
  tab = open_shop()
  for switch in ["Use her neck", "Set drips"] { tab.click(switch) }
  click_cells(tab, [(9, -3), (5, 5)])
  expect tab.count(css(".square")) == 138
  tab.click("Use her neck")
  expect tab.count(css(".square")) == 113
  tab.click("Use her neck")
  expect places(tab, "drip") == [(5, 5)]
}

test "her hide can change only while no turn is played, and a change drops the undone turns" {
  tab = open_shop()
  tab.click("Set drips")
  tab.click("Wait")
  expect tab.is_disabled("Set drips") and tab.is_disabled("Use her neck")
  click_cell(tab, 3, 3)
  expect places(tab, "dot") == [(3, 3)] and places(tab, "drip").is_empty()

  tab.click("Start over")
  tab.click("Set drips")
  expect turn_counts(tab) == (0, 2)
  if each(true, false) { click_cell(tab, 12, 4) } else { tab.click("Use her neck") }
  expect turn_counts(tab) == (0, 0)
  tab.reload()
  expect title(tab) == "The shop" and turn_counts(tab) == (0, 0)
}

test "setting drips doesn't follow her out of the shop" {
  tab = open_shop()
  tab.click("Set drips")
  choose(tab, "Lollipop")
  tab.hover(drawn_at("square", 2, 4))
  expect places(tab, "next-patch") == [(2, 4)]
}

test "a drip can be set by keyboard" {
  tab = open_shop()
  tab.press_in("Set drips", "space")
  press_all(tab, "right right enter")
  expect places(tab, "drip") == [(4, 4)]
}

test "while the mouse previews a drip, Enter on Wait shows the wait before it acts" {
  tab = open_shop()
  tab.click("Set drips")
  tab.focus("Wait")
  tab.hover(drawn_at("square", 3, 3))
  for turns in [0, 1] {
    tab.press("enter")
    expect places(tab, "next-drip").is_empty() and turn_counts(tab) == (turns, 0)
  }
}

test "a finger aims with one tap and sets a drip with the next" {
  tab = open_shop()
  tab.tap("Set drips")
  for count in [0, 1] {
    tab.tap(drawn_at("square", 4, 4))
    expect places(tab, "drip").size == count
  }
}

fn expect_fit_on_any_screen(tab: BrowserTab) {
  for (width, height) in [
    (320, 568), (360, 740), (390, 760), (568, 320), (844, 390), (720, 1024), (1280, 760),
  ] {
    tab.resize(width, height)
    for box in tab.bounding_boxes(css("button, input, label, .board")) {
      expect box.x >= 0.0 and box.x + box.width <= F64(width)
    }

    expect not tab.overflows_horizontally(css("html, dialog, .buttons button, .lot button"))
    expect tab.bounding_boxes(css(".buttons > button")) is [_, _, undo, _, _, last]
      and undo.y == last.y
  }
}

test "the shop, naming a sign, playing it and Your street all fit across any screen" {
  set_time_limit(180s)
  tab = open_shop()
  tab.set_reduced_motion(true)
  tab.click("Use her neck")
  expect_fit_on_any_screen(tab)
  click_cells(tab, [(2, 4), (10, 4)])
  grow(tab)
  tab.tap("Hang it")
  expect_fit_on_any_screen(tab)
  tab.type("Name", "WWWWWWWW")
  tab.tap("Hang the sign")
  expect_fit_on_any_screen(tab)
  tab.tap("Signs")
  expect_fit_on_any_screen(tab)
}

test "the shop survives someone pressing things at random" {
  set_time_limit(120s)
  tab = open_shop()
  click_cells(tab, [(2, 4), (10, 4)])
  grow(tab)
  tab.run_random_steps(60)
}

// The page as a whole: it fits any screen, and stands up to any presses.
import test_tabs { BrowserTab, css, open_blank_tab }
import ./player { choose, click_cell, click_cells, drawn_at, grow, open_game, open_shop }

with test_tabs

test "on a phone, the whole board and its buttons are on the first screen" {
  tab = open_blank_tab()
  tab.add_touch_screen()
  tab.resize(390, 760)
  tab.visit("/")
  (board, button) = (tab.bounding_box(css(".board")), tab.bounding_box("Hint"))
  expect board.x >= 0.0 and board.x + board.width <= 390.0 and board.width / 13.0 > 22.0
  expect button.y + button.height < 760.0
  expect not tab.overflows_horizontally(css("html"))

  tab.tap(drawn_at("square", 2, 4))
  expect tab.is_visible("Tap the cell again to plant.")
}

test "on a narrow phone, the sound button is on the screen" {
  tab = open_game()
  tab.resize(320, 568)
  button = tab.bounding_box("Unmute")
  expect button.x + button.width <= 320.0
}

test "on a phone, the keeper's outcry doesn't cover a cross" {
  tab = open_game()
  tab.set_reduced_motion(true)
  tab.resize(360, 740)
  choose(tab, "Cocktail")
  click_cell(tab, 6, 2)
  grow(tab)
  grow(tab)
  expect not tab.bounding_box(css(".speech")).overlaps(tab.bounding_box(drawn_at("flaw", 2, 0)))
}

test "on any screen, the buttons fit across it, and a spotted coat can be seen whole" {
  set_time_limit(180s)
  tab = open_game()
  tab.set_reduced_motion(true)
  choose(tab, each("Cocktail", "Lighthouse"))
  click_cell(tab, 6, 2)
  grow(tab)
  grow(tab)
  for width in [320, 360, 390, 568, 667, 720, 844, 1280] {
    for height in [320, 390, 568, 760, 1024] {
      // No phone that's on its side is narrower than this.
      if width > height and width < 568 { continue }
      tab.resize(width, height)
      (speech, squares) = (tab.bounding_box(css(".speech")), tab.bounding_boxes(css(".square")))
      expect not squares.any(square => square.overlaps(speech))
      for box in tab.bounding_boxes(css("button, .speech, .board")) {
        expect box.x >= 0.0 and box.y >= 0.0 and box.x + box.width <= F64(width)
      }

      expect not tab.overflows_horizontally(css(".buttons button"))
      expect tab.bounding_box("Undo").y == tab.bounding_box("Hint").y
    }
  }
}

fn expect_fit_on_any_screen(tab: BrowserTab) {
  for (width, height) in [
    (320, 568), (360, 740), (390, 760), (568, 320), (844, 390), (720, 1024), (1280, 760),
  ] {
    tab.resize(width, height)
    for box in tab.bounding_boxes(css("button, input, label, .board")) {
      expect box.x >= 0.0 and box.x + box.width <= F64(width)
    }

    expect not tab.overflows_horizontally(css("html, dialog, .buttons button, .lot button"))
    expect tab.bounding_boxes(css(".buttons > button")) is [_, _, undo, _, _, last]
      and undo.y == last.y
  }
}

test "the shop, naming a sign, playing it and Your street all fit across any screen" {
  set_time_limit(180s)
  tab = open_shop()
  tab.set_reduced_motion(true)
  tab.click("Use her neck")
  expect_fit_on_any_screen(tab)
  click_cells(tab, [(2, 4), (10, 4)])
  grow(tab)
  tab.tap("Hang it")
  expect_fit_on_any_screen(tab)
  tab.type("Name", "WWWWWWWW")
  tab.tap("Hang the sign")
  expect_fit_on_any_screen(tab)
  tab.tap("Signs")
  expect_fit_on_any_screen(tab)
}

test "the page survives someone pressing things at random" {
  set_time_limit(120s)
  open_game().run_random_steps(60)
}

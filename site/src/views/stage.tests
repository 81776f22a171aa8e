import test_tabs { css, wait }
import ../player {
  choose, click_cell, click_cells, grow, hide_at_lollipop, is_hidden_on, open_game, places, status,
}

with test_tabs

test "the keeper comes round the corner as the coat fills in, and backs off with an undo" {
  tab = open_game()
  click_cell(tab, 6, 4)
  for _ in 0..9 { tab.click("Wait") }
  expect tab.attribute(css(".patrol"), "transform") == "translate(-5.80 15.3)"
  tab.click("Start over")
  expect tab.attribute(css(".patrol"), "transform") == "translate(-9.60 15.3)"
}

test "she becomes the sign, he splashes past, and she eats his hat" {
  tab = open_game()
  tab.set_frame_rate(10)
  hide_at_lollipop(tab)
  wait(2s)
  expect tab.count(css(".giraffe.disguised")) == 2 and tab.count(css(".coat.disguised")) == 1
  expect tab.texts(css(".speech")) == ["Hmph. Nothing here but signs."]
  wait(2s)
  expect tab.count(css(".splash")) == 1
  wait(2.3s)
  expect tab.count(css(".tongue")) == 1 and tab.count(css(".stage .hat")) == 1
  wait(3s)
  expect tab.count(css(".tongue")) == 0 and tab.count(css(".stage .hat")) == 0
  expect tab.texts(css(".speech")) == ["Hey! My best cap!"]
}

test "undoing during the getaway calls it off, and it starts afresh at the next win" {
  tab = open_game()
  tab.set_frame_rate(10)
  hide_at_lollipop(tab)
  wait(6.3s)
  tab.click("Undo")
  wait(5s)
  expect tab.count(css(".tongue, .speech, .disguised")) == 0 and tab.count(css(".stage .hat")) == 1
  tab.click("Wait")
  wait(2s)
  expect tab.texts(css(".speech")) == ["Hmph. Nothing here but signs."]
}

test "a coat that doesn't match fools nobody, and he keeps his hat" {
  tab = open_game()
  click_cell(tab, 6, 4)
  for _ in 0..9 { tab.click("Wait") }
  wait(10s)
  expect tab.texts(css(".speech")) == ["Hang on. Lollipops don't have knees!"]
  expect tab.count(css(".stage .hat")) == 1
}

test "with reduced motion, the getaway is two still pictures" {
  tab = open_game()
  tab.set_reduced_motion(true)
  hide_at_lollipop(tab)
  wait(3.8s)
  expect tab.attribute(css(".patrol"), "transform") == "translate(-5.80 15.3)"
  wait(0.4s)
  expect tab.texts(css(".speech")) == ["Hey! My best cap!"]
}

test "the keeper still comes if seams wall in a drip, which can't take a dot" {
  tab = open_game()
  choose(tab, "Palm Tree")
  click_cells(tab, [(4, 5), (12, 6), (11, 2), (7, 3)])
  for _ in 0..20 { tab.press("w") }
  expect places(tab, "drip") == [(9, 4)]
  expect status(tab).starts_with("Spotted!") and tab.is_disabled("Wait")
  expect tab.attribute(css(".patrol"), "transform") == "translate(-5.80 15.3)"
}

test "he ends up on his back in Drip Alley, and with a ruined umbrella on the Long Stretch" {
  tab = open_game()
  tab.set_frame_rate(10)
  choose(tab, "Palm Tree")
  click_cells(tab, [(11, 3), (1, 5)])
  tab.press("g")
  wait(15s)
  expect tab.attribute(css(".keeper"), "transform") == "translate(0 -1) rotate(-84)"
  expect tab.count(css(".inside-out")) == 0 and tab.texts(css(".speech")) == ["Hey! My sun hat!"]

  choose(tab, "Lighthouse")
  click_cells(tab, [(11, 5), (2, 1), (2, 8)])
  for _ in 0..3 { tab.press("w") }
  click_cell(tab, 9, -5)
  tab.press("g")
  wait(15s)
  expect tab.count(css(".inside-out")) == 1 and tab.texts(css(".speech")) == ["Hey! My bobble hat!"]
}

test "a made sign with a drip has Drip Alley's getaway, and one with her neck the Long Stretch's" {
  (code, turn, stance, ruined_umbrellas) = each(
    ("0100000401506f6c658e8388c3c3c3c3c3c3c3c3c3", 11, "translate(0 -1) rotate(-84)", 0),
    ("0100010401506f6c658e8388c3c3c3c3c3c3c3c3c3c3c3c3c3c3c3", 17, "translate(0 0) rotate(0)", 1),
  )
  tab = open_game(address: "/#{code}")
  tab.set_frame_rate(4)
  click_cells(tab, [(1, 4), (6, 4)])
  grow(tab)
  wait(10s)
  expect is_hidden_on(tab, turn) and not tab.is_visible("Next sign")
  expect tab.attribute(css(".keeper"), "transform") == stance
  expect tab.count(css(".inside-out")) == ruined_umbrellas
  expect tab.texts(css(".speech")) == ["Hey! My paper hat!"]
}

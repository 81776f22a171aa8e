import test_tabs { BrowserTab, css }
import ../player {
  choose, click_cell, click_cells, drawn_at, follow_hints, grow, hang_as, is_hidden_on, open_game,
  open_shop, places, press_all, status,
}
import ../signs/sign { Sign }

with test_tabs

test "chalk counts down the turns until a patch reaches each tube" {
  tab = open_game()
  tab.hover(drawn_at("square", 2, 1))
  expect tab.texts(css(".chalk")) == ["6", "5", "6", "7", "8", "9", "10", "11", "12"]
  click_cell(tab, 2, 1)
  expect tab.texts(css(".chalk")) == ["5", "4", "5", "6", "7", "8", "9", "10", "11"]
}

test "chalk says whether the aimed dot is early, late or on time" {
  tab = open_game()
  click_cell(tab, 2, 1)

  tab.hover(drawn_at("square", 11, 1))
  expect tab.texts(css(".chalk")) == List.filled(9, Text("+2"))
  expect tab.texts(css(".timing")) == ["A dot here would be 2 turns late."]

  tab.hover(drawn_at("square", 9, 2))
  expect tab.texts(css(".chalk")) == ["+1", "+1", "−1", "−1", "−1", "−1", "−1", "−1", "−1"]
  expect tab.texts(css(".timing")) == ["A dot here would be out of line."]

  tab.hover(drawn_at("square", 8, 1))
  expect tab.texts(css(".timing")) == ["A dot here would be 1 turn early."]
  tab.click("Wait")
  tab.hover(drawn_at("square", 8, 1))
  expect tab.count(css(".chalk.on-time")) == 9
  expect tab.texts(css(".timing")) == ["A dot here would be right on time."]
}

test "a dot is only on time so far while another space would lack one, whether or not it can win" {
  tab = open_game()
  choose(tab, "Cocktail")
  click_cell(tab, 0, 4)
  tab.hover(drawn_at("square", 11, 4))
  expect tab.texts(css(".timing")) == ["A dot here would be on time so far."]
  click_cell(tab, 11, 4)
  tab.hover(drawn_at("square", 6, 0))
  expect tab.texts(css(".timing")) == ["A dot here would be right on time."]

  tab.click("Start over")
  click_cell(tab, 3, 7)
  tab.hover(drawn_at("square", 8, 7))
  expect tab.texts(css(".timing")) == ["A dot here would be on time so far."]
  click_cell(tab, 8, 7)
  tab.click("Hint")
  expect tab.is_visible("Go back")
}

test "a second dot in the same space is never called on time" {
  tab = open_game()
  click_cell(tab, 2, 1)
  tab.hover(drawn_at("square", 4, 0))
  expect tab.count(css(".chalk.on-time, .timing")) == 0
}

test "a hint builds on the player's dot, and lasts for one turn" {
  tab = open_game()
  click_cell(tab, 12, 1)
  tab.click("Hint")
  expect places(tab, "hint") == [(1, 1)]
  expect status(tab) == "Plant a dot in the green ring, at column 2, row 2."
  tab.click("Wait")
  expect places(tab, "hint").is_empty()
}

test "after a mistake, the hint offers to go back to just before it" {
  tab = open_game()
  click_cell(tab, 2, 4)
  click_cell(tab, 12, 4)
  tab.click("Wait")
  tab.click("Hint")
  expect status(tab) == "She can't see a way from here. Go back to before turn 2."
  tab.click("Go back")
  expect places(tab, "fur") == [(2, 4)]
}

test "every sign can be won on the page, by doing as the hints say" {
  set_time_limit(180s)
  tab = open_game()
  choose(tab, Sign.all[each(0..Sign.all.size)].title)
  follow_hints(tab)
  expect status(tab) == "A perfect match. Nothing here but signs!"
  expect tab.attribute(css(".seams .glass"), "d") == tab.attribute(css(".tubes"), "d")
}

test "the chalk is wiped once there's a flaw, and comes back with an undo" {
  tab = open_game()
  click_cell(tab, 0, 4)
  click_cell(tab, 2, 4)
  expect tab.count(css(".chalk")) == 0
  tab.click("Undo")
  expect tab.count(css(".chalk")) == 9
}

test "a hint goes once its coat has been undone, or left for another sign" {
  tab = open_game()
  click_cell(tab, 12, 1)
  tab.click("Hint")
  expect places(tab, "hint") == [(1, 1)]
  if each(true, false) { tab.click("Undo") } else { choose(tab, "Palm Tree") }
  expect places(tab, "hint").is_empty()
  expect status(tab) == "2 spaces need a dot. Plant one, or wait."
}

test "a last dot isn't called on time if the tube where three spaces meet would be buried" {
  tab = open_game()
  choose(tab, "Cocktail")
  click_cell(tab, 0, 3)
  click_cell(tab, 6, 0)
  tab.hover(drawn_at("square", 10, 3))
  expect tab.texts(css(".timing")) == ["A dot here would be out of line."]
  expect places(tab, "mistimed") == [(6, 4)] and tab.texts(css(".mistimed")) == ["+2"]
}

test "chalk on a wet tube hides neither the drip nor the preview of its soaking" {
  tab = open_game()
  choose(tab, "Flamingo")
  click_cell(tab, 0, 1)
  here = "[transform='translate(0 2)']"
  for class in ["drip", "next-soaked"] {
    expect tab.count(css(".chalk{here} ~ .{class}{here}")) == 1
  }
}

test "hints, chalk and the preview take no notice of undone turns, and a redo clears a hint" {
  tab = open_game()
  click_cell(tab, 12, 1)
  tab.click("Hint")
  guides = (status(tab), tab.texts(css(".chalk")), places(tab, "next-patch"))
  click_cell(tab, 2, 4)
  tab.click("Undo")
  tab.click("Hint")
  expect (status(tab), tab.texts(css(".chalk")), places(tab, "next-patch")) == guides
  expect places(tab, "hint") == [(1, 1)]
  tab.click("Redo")
  expect places(tab, "hint").is_empty()
}

// The mouse goes by way of Hint, since it may be on the cell already.
fn verdict_at(tab: BrowserTab, x: Int, y: Int) -> Text {
  tab.hover("Hint")
  tab.hover(drawn_at("square", x, y))
  expect not tab.texts(css(".chalk")).any(mark => mark.starts_with("+"))
  tab.texts(css(".timing")).join("").replace("A dot here would be ", "")
}

// Aims at the last dot's cell on each turn, and wins with it on the turn of the last verdict.
fn expect_countdown(tab: BrowserTab, x: Int, y: Int, verdicts: [Str], last_turn: Int) {
  for waits, verdict in verdicts {
    if waits > 0 { tab.click("Wait") }
    expect verdict_at(tab, x, y) == verdict
  }

  click_cell(tab, x, y)
  grow(tab)
  expect is_hidden_on(tab, last_turn)
}

fn hang_and_replay(dots: [(Int, Int)], waits: Int, last_dot: (Int, Int)) -> BrowserTab {
  tab = open_shop()
  tab.set_frame_rate(4)
  click_cells(tab, dots)
  for _ in 0..waits { tab.click("Wait") }
  click_cells(tab, [last_dot])
  grow(tab)
  hang_as(tab, "Soon")
  click_cells(tab, dots)
  tab
}

test "a last dot that's two turns early at a sign with a neck isn't called late" {
  tab = open_game(address: "/#010001010041ad323d65c3c35ac3c3c3c3")
  tab.set_frame_rate(4)
  click_cells(tab, [(4, 7), (11, -3), (9, -2), (10, 1)])
  expect_countdown(tab, 12, 0, ["2 turns early.", "1 turn early.", "right on time."], 11)
}

test "a last dot that's one turn early isn't called late" {
  tab = hang_and_replay([(5, 6), (12, 4), (2, 4), (8, 3), (3, 0)], 1, (7, 0))

  // After the wait, this space is about to be walled in, so the chalk is silent.
  expect_countdown(tab, 7, 0, ["1 turn early.", ""], 9)
}

test "an early last dot is told all the waits that it needs" {
  tab = hang_and_replay([(4, 5), (6, 5), (2, 4), (9, 3)], 4, (12, 6))
  for _ in 0..2 { tab.click("Wait") }
  expect_countdown(tab, 12, 6, ["2 turns early.", "1 turn early.", "right on time."], 10)
}

test "a thick sign has one broad tube, and its hints and chalk work" {
  set_time_limit(120s)
  tab = open_shop()
  tab.set_frame_rate(4)
  press_all(tab, "w w")
  click_cells(tab, [(2, 4), (10, 4)])
  grow(tab)
  hang_as(tab, "Thick")
  expect places(tab, "tube") == List.filled_by(18, index => (6 + index % 2, index / 2))
  expect tab.attribute(css(".tubes"), "d") == ""
  expect tab.attribute(css(".unlit .broad"), "d") is some(path) and path.contains("L6.5 8")
  tab.click("Hint")
  expect status(tab).starts_with("Plant a dot")
  follow_hints(tab)
  expect status(tab).starts_with("A perfect match.")

  tab.click("Start over")
  click_cell(tab, 4, 1)
  tab.click("Hint")
  expect tab.texts(drawn_at("chalk", 6, 1)) == ["2"] and places(tab, "hint") == [(8, 1)]
  tab.hover(drawn_at("square", 8, 1))
  expect tab.texts(css(".timing")) == ["A dot here would be right on time."]
  click_cell(tab, 8, 1)
  grow(tab)
  expect is_hidden_on(tab, 12)
}

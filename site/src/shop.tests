// The shop: setting up her hide, growing a coat with nothing to match, and hanging it.
import random
import test_tabs { BrowserTab, css, wait }
import ./art/alphabet { letter }
import ./player {
  choose, click_cell, click_cells, drawn_at, enter_shop, follow_hints, grow, hang_as, is_hidden_on,
  muted_tab, open_shop, places, plant_mast, press_all, press_turn, status, title, turn_counts,
  your_signs,
}
import ./signs/samples { column_five, eight_dots }

with test_tabs

test "drips can be set and cleared, and outlast a reload" {
  tab = open_shop()
  tab.click("Set drips")
  tab.hover(drawn_at("square", 3, 3))
  expect places(tab, "next-drip") == [(3, 3)] and places(tab, "next-patch").is_empty()
  click_cells(tab, [(3, 3), (12, 4), (5, 5), (3, 3)])
  tab.reload()
  expect places(tab, "drip") == [(12, 4), (5, 5)] and turn_counts(tab) == (0, 0)
}

test "giving up her neck clears the drips on it" {
  tab = open_shop()
  for switch in ["Use her neck", "Set drips"] { tab.click(switch) }
  click_cells(tab, [(9, -3), (5, 5)])
  expect tab.count(css(".square")) == 138
  tab.click("Use her neck")
  expect tab.count(css(".square")) == 113
  tab.click("Use her neck")
  expect places(tab, "drip") == [(5, 5)]
}

test "her hide can change only while no turn is played, and a change drops the undone turns" {
  tab = open_shop()
  tab.click("Set drips")
  tab.click("Wait")
  expect tab.is_disabled("Set drips") and tab.is_disabled("Use her neck")
  click_cell(tab, 3, 3)
  expect places(tab, "dot") == [(3, 3)] and places(tab, "drip").is_empty()

  tab.click("Start over")
  tab.click("Set drips")
  expect turn_counts(tab) == (0, 2)
  if each(true, false) { click_cell(tab, 12, 4) } else { tab.click("Use her neck") }
  expect turn_counts(tab) == (0, 0)
  tab.reload()
  expect title(tab) == "The shop" and turn_counts(tab) == (0, 0)
}

test "setting drips doesn't follow her out of the shop" {
  tab = open_shop()
  tab.click("Set drips")
  choose(tab, "Lollipop")
  tab.hover(drawn_at("square", 2, 4))
  expect places(tab, "next-patch") == [(2, 4)]
}

test "a drip can be set by keyboard" {
  tab = open_shop()
  tab.press_in("Set drips", "space")
  press_all(tab, "right right enter")
  expect places(tab, "drip") == [(4, 4)]
}

test "a finger aims with one tap and sets a drip with the next" {
  tab = open_shop()
  tab.tap("Set drips")
  for count in [0, 1] {
    tab.tap(drawn_at("square", 4, 4))
    expect places(tab, "drip").size == count
  }
}

test "the shop has no tubes, flaws, chalk, hints or keeper" {
  tab = open_shop()
  click_cell(tab, 0, 4)
  tab.hover(drawn_at("square", 2, 4))
  expect places(tab, "next-seam") == [(1, 4)] and places(tab, "wrong").is_empty()
  click_cell(tab, 2, 4)
  tab.press("h")
  expect status(tab) == "It can't be hung until every cell is covered."
  grow(tab)
  expect tab.count(css(".tube, .flaw, .chalk, .hint, .keeper, .speech")) == 0
  expect not tab.is_visible("Hint") and tab.is_disabled("Wait")
  expect status(tab) == "Every cell is covered, and it's ready to hang."
}

test "a ninth dot is neither previewed nor planted in the shop, and the page says why" {
  tab = open_shop()
  click_cells(tab, eight_dots)
  tab.hover(drawn_at("square", 6, 3))
  expect not places(tab, "next-patch").has((6, 3))
  expect tab.texts(css(".tally")) == ["8 of 8 dots planted, so there's no room for another"]
  click_cell(tab, 6, 3)
  expect status(tab) == "A sign can have only eight dots." and turn_counts(tab) == (8, 0)
  grow(tab)
  expect turn_counts(tab) == (11, 0)

  choose(tab, "Lollipop")
  click_cells(tab, eight_dots[..] + [(6, 3)])
  expect places(tab, "dot").size == 9
}

test "a save can't bring a ninth dot into the shop" {
  tab = open_shop()
  saved = (eight_dots[..] + [(6, 3)]).map(((x, y)) => "\{\"plant\":{(y + 6) * 13 + x}}")
  (count, undone) = each((8, 8), (9, 0))
  tab.store(:local, "shop", "\{\"undone\":[{saved[..count].join(",")}]}")
  tab.reload()
  enter_shop(tab)
  expect turn_counts(tab) == (0, undone)
}

test "any of the shop's eight dots can be moved, and that makes no room for a ninth" {
  tab = open_shop()
  click_cells(tab, eight_dots)
  press_turn(tab, 7)
  click_cell(tab, 4, 5)
  tab.reload()
  expect turn_counts(tab) == (7, 1)
  click_cell(tab, 8, 5)
  click_cell(tab, 6, 4)
  expect status(tab) == "A sign can have only eight dots." and turn_counts(tab) == (8, 0)
}

test "the shop keeps its turns, played and undone, through a reload or a look at a sign" {
  tab = open_shop()
  click_cells(tab, [(1, 4), (6, 4)])
  press_all(tab, "w w z")
  if each(true, false) {
    tab.reload()
  } else {
    choose(tab, "Fish")
    click_cell(tab, 11, 1)
    enter_shop(tab)
  }

  expect title(tab) == "The shop" and places(tab, "dot") == [(1, 4), (6, 4)]
  expect turn_counts(tab) == (3, 1)
  tab.click("Redo")
  tab.click("Undo from turn 2, a dot")
  expect turn_counts(tab) == (1, 3)
}

fn highlighted(tab: BrowserTab) -> List<Text> { tab.texts(css(".buttons .primary")) }

test "in the shop, Redo is highlighted in place of Let it grow until the faded dots are back" {
  tab = open_shop()
  click_cells(tab, [(1, 4), (6, 0), (11, 4), (6, 8)])
  press_turn(tab, 1)
  click_cell(tab, 2, 4)
  expect highlighted(tab) == ["Redo"]
  tab.reload()
  for _ in 0..3 {
    expect highlighted(tab) == ["Redo"]
    tab.click("Redo")
  }

  expect highlighted(tab) == ["Let it grow"]
  grow(tab)
  expect turn_counts(tab) == (8, 0) and status(tab).starts_with("Every cell is covered")
  hang_as(tab, "Four")
  expect tab.count(css(".tube")) == 25
}

test "faded waits leave Let it grow highlighted, and the switches say what a change would take" {
  tab = open_shop()
  click_cells(tab, [(1, 4), (6, 4)])
  expect tab.texts(css(".setup small")) == ["Start over to change these."]
  grow(tab)
  press_turn(tab, 3)
  expect turn_counts(tab) == (2, 9) and highlighted(tab) == ["Let it grow"]
  tab.click("Start over")
  expect highlighted(tab) == ["Redo"]
  expect tab.texts(css(".setup small")) == ["Changing a drip or her neck drops the faded turns."]
}

test "in the shop, what's highlighted never costs a dot, and leads back to any that's faded" {
  set_time_limit(180s)
  var rng = random.new(each(0..4))
  tab = open_shop()
  for _ in 0..40 {
    match rng.below(8) {
      0..=2 => click_cell(tab, 1 + rng.below(11), rng.below(9))
      3 => tab.press("w")
      4 | 5 => tab.press("z")
      6 => tab.press("y")
      else => tab.press("r")
    }

    dots = tab.count(css(".turn.planted"))
    leads_back = tab.count(css(".undone .planted")) > 0 and tab.is_enabled("Redo")
    expect highlighted(tab).has("Redo") == leads_back
    if highlighted(tab).has("Let it grow") { expect tab.count(css(".undone .planted")) == 0 }

    if highlighted(tab) is [button] and button != "Hang it" and rng.below(4) == 0 {
      if button == "Redo" { tab.click(button) } else { grow(tab) }
      expect tab.count(css(".turn.planted")) == dots
    }
  }
}

test "a coat with no seam, or with walled-in cells, can't be hung, and the page says why" {
  set_time_limit(120s)
  tab = open_shop()
  click_cell(tab, 6, 4)
  grow(tab)
  expect tab.is_disabled("Hang it") and status(tab).starts_with("There's no seam")
  tab.click("Start over")
  click_cells(tab, [(6, 1), (11, 3), (9, 1), (4, 6)])
  grow(tab)
  expect tab.is_disabled("Hang it") and turn_counts(tab) == (10, 0)
  expect status(tab).contains("walled in and bare. Plant there")
  click_cell(tab, 11, 0)
  expect places(tab, "next-patch") == [(10, 0)]
  tab.click("Wait")
  hang_as(tab, "Pocket")
  expect tab.count(css(".tube")) == 21 and status(tab).starts_with("5 spaces need a dot.")
  follow_hints(tab)
  expect status(tab).starts_with("A perfect match.")
}

test "a coat that has walled in a drip can't be hung, and nothing is highlighted" {
  tab = open_shop()
  tab.click("Set drips")
  expect status(tab)
    == "Press a cell to set a drip, or to clear one. Then turn off Set drips to plant."
  click_cell(tab, 4, 4)
  expect tab.texts(css(".flank .sr-only")) == ["column 5, row 5: drip"]
  tab.click("Set drips")
  click_cells(tab, [(10, 4), (1, 1), (1, 5), (5, 7)])
  grow(tab)
  expect status(tab)
    == "It can't be hung while any cell is walled in, and no dot can go there. Undo."
  expect turn_counts(tab) == (8, 0) and tab.is_disabled("Hang it") and highlighted(tab).is_empty()
}

test "a hung sign opens bare, with its name in neon, and plays and resumes like the twelve" {
  set_time_limit(120s)
  tab = open_shop()
  tab.set_frame_rate(4)
  click_cells(tab, [(1, 4), (6, 4)])
  expect tab.is_disabled("Hang it")
  grow(tab)
  expect turn_counts(tab) == (11, 0)
  for name in ["", "Pole 2", "Telegraph"] {
    hang_as(tab, name)
    expect tab.has_text(css(".hanging"), "That name won't do.") and title(tab) == "The shop"
    tab.click("Cancel")
  }

  hang_as(tab, "Pole")
  expect title(tab) == "Pole" and turn_counts(tab) == (0, 0) and places(tab, "tube") == column_five
  expect tab.count(css(".tubing .glass")) == 4 and your_signs(tab) == ["Pole"]
  for index, name in "POLE".bytes {
    expect tab.attribute(css(".tubing .neon:nth-child({index + 1}) .glass"), "d")
      == letter(Char(name))
  }

  plant_mast(tab)
  tab.reload()
  expect title(tab) == "Pole" and turn_counts(tab) == (3, 0)
  grow(tab)
  wait(6s)
  expect is_hidden_on(tab, 12) and your_signs(tab) == ["Pole*"]
  expect tab.texts(css(".speech, .rack small")) == ["Hey! My paper hat!", "0 of 12 hats eaten"]

  enter_shop(tab)
  expect turn_counts(tab) == (11, 0) and tab.is_disabled("Set drips")
}

test "a sign can be hung by keyboard, and played, even when the browser can't save it" {
  tab = open_shop()
  tab.set_storage_full(true)
  press_all(tab, "right enter right right right enter g")
  wait(6s)
  tab.press_in("Hang it", "enter")
  press_all(tab, "w r y enter")
  expect title(tab) == "wry" and your_signs(tab) == ["wry"]
  follow_hints(tab)
  expect your_signs(tab) == ["wry*"]
}

test "a dot that's moved in the shop changes the sign that's hung, and the one that a friend gets" {
  set_time_limit(120s)
  maker = open_shop()
  click_cells(maker, [(1, 4), (6, 4)])
  grow(maker)
  expect turn_counts(maker) == (11, 0)
  maker.click("Start over")
  click_cell(maker, 3, 4)
  expect turn_counts(maker) == (1, 10)
  press_turn(maker, 11)
  hang_as(maker, "Post")

  friend = muted_tab(browser: "friend")
  friend.visit("/#{maker.value("This sign's address").cut('#').1 else ""}")
  for tab in [maker, friend] {
    expect places(tab, "tube") == List.filled_by(9, y => (5, Int(y)))
  }

  follow_hints(friend)
  expect your_signs(friend) == ["Post*"]
}

test "a coat that's covered sooner is hung without its faded waits, and the shop keeps them" {
  set_time_limit(120s)
  tab = open_shop()
  click_cells(tab, [(2, 4), (6, 4)])
  grow(tab)
  press_turn(tab, 2)
  click_cell(tab, 9, 4)
  press_turn(tab, 11)
  tab.reload()
  expect turn_counts(tab) == (9, 2) and tab.is_disabled("Redo")
  hang_as(tab, "Soon")
  follow_hints(tab)
  expect your_signs(tab) == ["Soon*"]
}

test "the shop survives someone pressing things at random" {
  set_time_limit(120s)
  tab = open_shop()
  click_cells(tab, [(2, 4), (10, 4)])
  grow(tab)
  tab.run_random_steps(60)
}

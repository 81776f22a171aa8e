import test_tabs { BrowserTab, css }
import ./player { choose, click_cell, click_cells, drawn_at, enter_shop, follow_hints, grow, hang_as, is_hidden_on, open_game, open_shop, places, plant_mast, press_all, status, take_down, title, turn_counts, your_signs }
import ./rules/pictures { plant }
import ./signs/samples { column_five }
import ./signs/sign { Sign }

with test_tabs

fn open_street(made: [MadeSign]) -> BrowserTab {
  tab = open_game()
  for index, sign in made {
    tab.store(:local, "street/listing/{code_of(sign)}", json.encode(Listing.hung(index + 1)))
  }

  tab.reload()
  tab.set_frame_rate(4)
  tab
}

test "hanging the same sign again opens the one that's there, but a drip makes it another" {
  set_time_limit(120s)
  tab = open_street([samples.pole()])
  choose(tab, "Pole")
  plant_mast(tab)
  grow(tab)
  enter_shop(tab)
  plant_mast(tab)
  grow(tab)
  hang_as(tab, "Mast")
  expect title(tab) == "Pole" and your_signs(tab) == ["Pole*"] and turn_counts(tab) == (0, 0)

  enter_shop(tab)
  for control in ["Start over", "Set drips"] { tab.click(control) }
  click_cell(tab, 12, 4)
  expect turn_counts(tab) == (0, 0)
  tab.click("Set drips")
  plant_mast(tab)
  grow(tab)
  hang_as(tab, "Mast")
  expect places(tab, "tube") == column_five and places(tab, "drip") == [(12, 4)]
  expect title(tab) == "Mast" and your_signs(tab) == ["Pole*", "Mast"]
  take_down(tab, "Pole")
  tab.reload()
  expect your_signs(tab) == ["Mast"]
}

test "a thick sign has one broad tube, and its hints and chalk work" {
  set_time_limit(120s)
  tab = open_shop()
  tab.set_frame_rate(4)
  press_all(tab, "w w")
  click_cells(tab, [(2, 4), (10, 4)])
  grow(tab)
  hang_as(tab, "Thick")
  expect places(tab, "tube") == List.filled_by(18, index => (6 + index % 2, index / 2))
  expect tab.attribute(css(".tubes"), "d") == ""
  expect tab.attribute(css(".unlit .broad"), "d") is some(path) and path.contains("L6.5 8")
  tab.click("Hint")
  expect status(tab).starts_with("Plant a dot")
  follow_hints(tab)
  expect status(tab).starts_with("A perfect match.")

  tab.click("Start over")
  click_cell(tab, 4, 1)
  tab.click("Hint")
  expect tab.texts(drawn_at("chalk", 6, 1)) == ["2"] and places(tab, "hint") == [(8, 1)]
  tab.hover(drawn_at("square", 8, 1))
  expect tab.texts(css(".timing")) == ["A dot here would be right on time."]
  click_cell(tab, 8, 1)
  grow(tab)
  expect is_hidden_on(tab, 12)
}

test "a win at a made sign leads on to the next one, and never to the finale" {
  tab = open_street([samples.quilt(), samples.scarf()])
  tab.store(
    :local,
    "passed",
    json.object().texts("signs", Sign.all.map(it => Text(it.name))).finish(),
  )
  choose(tab, "Quilt")
  follow_hints(tab)
  expect is_hidden_on(tab, 11) and tab.count(css(".finale")) == 0
  expect tab.texts(css(".rack small")) == ["12 of 12 hats eaten"]
  tab.click("Next sign")
  expect title(tab) == "Scarf"
}

test "a damaged lot in an older save is left out, and costs no other" {
  code = code_of(samples.scarf())
  saved = write_lots([
    Lot { code: code_of(samples.pole()) },
    Lot { code, moves: [plant(9, -1)] },
    Lot { code: code_of(samples.quilt()), moves: [:wait], undone: [:wait] },
  ])

  (whole, damaged) = each<(Text, Text)>(
    (code, code.first_bytes(code.size - 2)),
    ("{code}\"", code),
    (`"plant":74`, `"plant":999`),
    (code, code_of(samples.pole()).replace("506f6c65", "4d617374")),
  )
  tab = open_game()
  tab.store(:local, "games", "\{\"latest\":\"{code}\"}")
  tab.store(:local, "street", saved.replace(whole, damaged))
  tab.reload()
  expect title(tab) == "Lollipop" and your_signs(tab) == ["Pole", "Quilt"]
  choose(tab, "Quilt")
  expect turn_counts(tab) == (1, 1)
}

test "a damaged listing costs no other sign, and damaged turns don't cost their own" {
  tab = open_street([samples.pole(), samples.scarf(), samples.quilt()])
  choose(tab, "Quilt")
  press_all(tab, "w w z")
  choose(tab, "Scarf")
  click_cell(tab, 9, -1)
  code = code_of(samples.scarf())
  (key, text, listed) = each<(Text, Text, Text)>(
    ("listing/{code}", "not json", "Pole Quilt"),
    ("turns/{code}", `{"moves":[{"plant":999}],"undone":[]}`, "Pole Scarf Quilt"),
  )
  tab.store(:local, "street/{key}", text)
  tab.store(:local, "street/listing/{code.first_bytes(code.size - 2)}", `{"hung":1}`)
  tab.reload()
  expect title(tab) == "Lollipop" and your_signs(tab).join(" ") == listed
  choose(tab, "Quilt")
  expect turn_counts(tab) == (1, 1)
}

test "an older save keeps its order, marks and turns, and a sign that's removed from it stays gone" {
  set_time_limit(120s)
  (scarf, pole) = (code_of(samples.scarf()), code_of(samples.pole()))
  turns = `"moves":[{"plant":99}],"undone":["wait","wait"]`
  tab = open_game()
  tab.store(
    :local,
    "street",
    "\{\"code\":\"{scarf}\",\"is_won\":false,\"moves\":[],\"undone\":[]}\n\{\"code\":\"{pole}\",\"is_won\":true,{turns}}",
  )
  tab.visit("/#{code_of(samples.quilt())}")
  choose(tab, "Pole")
  expect places(tab, "dot") == [(8, 1)] and turn_counts(tab) == (1, 2)
  tab.press("y")
  tab.reload()
  expect your_signs(tab) == ["Scarf", "Pole*", "Quilt"] and turn_counts(tab) == (2, 1)

  take_down(tab, "Pole")
  tab.reload()
  expect your_signs(tab) == ["Scarf", "Quilt"]
  tab.visit("/#{pole}")
  expect your_signs(tab) == ["Scarf", "Quilt", "Pole"] and turn_counts(tab) == (0, 0)
}

test "the page says when a sign can't be saved, and saves it once there's room" {
  warning = "Your street couldn't be saved on this device."
  tab = open_street([samples.pole()])
  tab.set_storage_full(true)
  tab.visit("/#{code_of(samples.scarf())}")
  expect tab.is_visible(warning)
  tab.set_storage_full(false)
  click_cell(tab, 9, -1)
  expect not tab.is_visible(warning)
  tab.reload()
  expect your_signs(tab) == ["Pole", "Scarf"] and turn_counts(tab) == (1, 0)
}

test "a tab that has missed a removal doesn't bring the sign back, and can receive it afresh" {
  code = code_of(samples.pole())
  tab = open_street([samples.pole()])
  choose(tab, "Pole")
  tab.store(:local, "street/listing/{code}", none, is_heard: false)
  plant_mast(tab)
  expect your_signs(open_game()).is_empty()
  tab.visit("/#{code}")
  expect your_signs(open_game()) == ["Pole"] and turn_counts(tab) == (0, 0)
}

test "two tabs that hang signs at once keep both, unless they're the same" {
  (other_dot, expected) = each(((8, 4), "Pole Mast"), ((6, 4), "Pole"))
  (first, second) = (open_shop(), open_shop())
  click_cells(first, [(1, 4), (6, 4)])
  click_cells(second, [(1, 4), other_dot])
  first.click("Let it grow")
  grow(second)
  hang_as(first, "Pole")
  hang_as(second, "Mast")
  expect your_signs(first).join(" ") == expected and your_signs(second).join(" ") == expected
}

test "a sign is removed only once that's confirmed, and takes its turns and its mark along" {
  set_time_limit(120s)
  tab = open_street([samples.pole(), samples.scarf()])
  choose(tab, "Pole")
  plant_mast(tab)
  grow(tab)
  tab.click("Undo")
  take_down(tab, "Pole", answer: "Cancel")
  expect your_signs(tab) == ["Pole*", "Scarf"] and turn_counts(tab) == (11, 1)
  take_down(tab, "Pole")
  expect your_signs(tab) == ["Scarf"] and title(tab) == "Lollipop"

  enter_shop(tab)
  click_cells(tab, [(1, 4), (6, 4)])
  grow(tab)
  hang_as(tab, "Pole", color: "green")
  expect your_signs(tab) == ["Scarf", "Pole"] and turn_counts(tab) == (0, 0)
}

test "a tab that's still playing a removed sign doesn't bring it back" {
  first = open_street([samples.pole()])
  second = open_game()
  choose(first, "Pole")
  take_down(second, "Pole")
  choose(second, "Fish")
  click_cell(second, 11, 1)
  plant_mast(first)
  grow(first)
  expect is_hidden_on(first, 12)
  first.reload()
  expect your_signs(first).is_empty() and title(first) == "Fish"
}

import test_tabs { css }
import ./player {
  choose, click_cell, click_cells, drawn_at, enter_shop, follow_hints, grow, hang_as, is_hidden_on,
  open_shop, open_street, places, plant_mast, press_all, status, take_down, title, turn_counts,
  your_signs,
}
import ./signs/samples { column_five }
import ./signs/sign { Sign }

with test_tabs

test "hanging the same sign again opens the one that's there, but a drip makes it another" {
  set_time_limit(120s)
  tab = open_street([samples.pole()])
  choose(tab, "Pole")
  plant_mast(tab)
  grow(tab)
  enter_shop(tab)
  plant_mast(tab)
  grow(tab)
  hang_as(tab, "Mast")
  expect title(tab) == "Pole" and your_signs(tab) == ["Pole*"] and turn_counts(tab) == (0, 0)

  enter_shop(tab)
  for control in ["Start over", "Set drips"] { tab.click(control) }
  click_cell(tab, 12, 4)
  expect turn_counts(tab) == (0, 0)
  tab.click("Set drips")
  plant_mast(tab)
  grow(tab)
  hang_as(tab, "Mast")
  expect places(tab, "tube") == column_five and places(tab, "drip") == [(12, 4)]
  expect title(tab) == "Mast" and your_signs(tab) == ["Pole*", "Mast"]
  take_down(tab, "Pole")
  tab.reload()
  expect your_signs(tab) == ["Mast"]
}

test "a thick sign has one broad tube, and its hints and chalk work" {
  set_time_limit(120s)
  tab = open_shop()
  tab.set_frame_rate(4)
  press_all(tab, "w w")
  click_cells(tab, [(2, 4), (10, 4)])
  grow(tab)
  hang_as(tab, "Thick")
  expect places(tab, "tube") == List.filled_by(18, index => (6 + index % 2, index / 2))
  expect tab.attribute(css(".tubes"), "d") == ""
  expect tab.attribute(css(".unlit .broad"), "d") is some(path) and path.contains("L6.5 8")
  tab.click("Hint")
  expect status(tab).starts_with("Plant a dot")
  follow_hints(tab)
  expect status(tab).starts_with("A perfect match.")

  tab.click("Start over")
  click_cell(tab, 4, 1)
  tab.click("Hint")
  expect tab.texts(drawn_at("chalk", 6, 1)) == ["2"] and places(tab, "hint") == [(8, 1)]
  tab.hover(drawn_at("square", 8, 1))
  expect tab.texts(css(".timing")) == ["A dot here would be right on time."]
  click_cell(tab, 8, 1)
  grow(tab)
  expect is_hidden_on(tab, 12)
}

test "a win at a made sign leads on to the next one, and never to the finale" {
  tab = open_street([samples.quilt(), samples.scarf()])
  tab.store(
    :local,
    "passed",
    json.object().texts("signs", Sign.all.map(it => Text(it.name))).finish(),
  )
  choose(tab, "Quilt")
  follow_hints(tab)
  expect is_hidden_on(tab, 11) and tab.count(css(".finale")) == 0
  expect tab.texts(css(".rack small")) == ["12 of 12 hats eaten"]
  tab.click("Next sign")
  expect title(tab) == "Scarf"
}

test "a damaged listing costs no other sign, and damaged turns don't cost their own" {
  tab = open_street([samples.pole(), samples.scarf(), samples.quilt()])
  choose(tab, "Quilt")
  press_all(tab, "w w z")
  choose(tab, "Scarf")
  click_cell(tab, 9, -1)
  code = code_of(samples.scarf())
  (key, text, listed) = each<(Text, Text, Text)>(
    ("listing/{code}", "not json", "Pole Quilt"),
    ("turns/{code}", `{"moves":[{"plant":999}],"undone":[]}`, "Pole Scarf Quilt"),
  )
  tab.store(:local, "street/{key}", text)
  tab.store(:local, "street/listing/{code.first_bytes(code.size - 2)}", `{"hung":1}`)
  tab.reload()
  expect title(tab) == "Lollipop" and your_signs(tab).join(" ") == listed
  choose(tab, "Quilt")
  expect turn_counts(tab) == (1, 1)
}

test "the page says when a sign can't be saved, and saves it once there's room" {
  warning = "Your street couldn't be saved on this device."
  tab = open_street([samples.pole()])
  tab.set_storage_full(true)
  tab.visit("/#{code_of(samples.scarf())}")
  expect tab.is_visible(warning)
  tab.set_storage_full(false)
  click_cell(tab, 9, -1)
  expect not tab.is_visible(warning)
  tab.reload()
  expect your_signs(tab) == ["Pole", "Scarf"] and turn_counts(tab) == (1, 0)
}

test "a sign is removed only once that's confirmed, and takes its turns and its mark along" {
  set_time_limit(120s)
  tab = open_street([samples.pole(), samples.scarf()])
  choose(tab, "Pole")
  plant_mast(tab)
  grow(tab)
  tab.click("Undo")
  take_down(tab, "Pole", answer: "Cancel")
  expect your_signs(tab) == ["Pole*", "Scarf"] and turn_counts(tab) == (11, 1)
  take_down(tab, "Pole")
  expect your_signs(tab) == ["Scarf"] and title(tab) == "Lollipop"

  enter_shop(tab)
  click_cells(tab, [(1, 4), (6, 4)])
  grow(tab)
  hang_as(tab, "Pole", color: "green")
  expect your_signs(tab) == ["Scarf", "Pole"] and turn_counts(tab) == (0, 0)
}

import test_tabs
import ./player {
  choose, click_cell, grow, is_hidden_on, open_game, places, take_down, title, turn_counts,
  your_signs,
}
import ./signs/code { code_of }
import ./signs/samples { pole_code }

with test_tabs

fn lot_text(code: Str, is_won: Bool, turns: Str) -> Text {
  "\{\"code\":\"{code}\",\"is_won\":{is_won},{turns}}"
}

test "an older save keeps its order, marks and turns, and a sign that's removed from it stays gone" {
  set_time_limit(120s)
  (scarf, pole) = (code_of(samples.scarf()), code_of(samples.pole()))
  turns = `"moves":[{"plant":99}],"undone":["wait","wait"]`
  tab = open_game()
  tab.store(
    :local,
    "street",
    "\{\"code\":\"{scarf}\",\"is_won\":false,\"moves\":[],\"undone\":[]}\n\{\"code\":\"{pole}\",\"is_won\":true,{turns}}",
  )
  tab.visit("/#{code_of(samples.quilt())}")
  choose(tab, "Pole")
  expect places(tab, "dot") == [(8, 1)] and turn_counts(tab) == (1, 2)
  tab.press("y")
  tab.reload()
  expect your_signs(tab) == ["Scarf", "Pole*", "Quilt"] and turn_counts(tab) == (2, 1)

  take_down(tab, "Pole")
  tab.reload()
  expect your_signs(tab) == ["Scarf", "Quilt"]
  tab.visit("/#{pole}")
  expect your_signs(tab) == ["Scarf", "Quilt", "Pole"] and turn_counts(tab) == (0, 0)
}

test "a damaged lot in an older save is left out, and costs no other" {
  code = code_of(samples.scarf())
  lines = [
    lot_text(code_of(samples.pole()), false, `"moves":[],"undone":[]`),
    lot_text(code, false, `"moves":[{"plant":74}],"undone":[]`),
    lot_text(code_of(samples.quilt()), false, `"moves":["wait"],"undone":["wait"]`),
  ]

  (whole, damaged) = each<(Text, Text)>(
    (code, code.first_bytes(code.size - 2)),
    ("{code}\"", code),
    (`"plant":74`, `"plant":999`),
    (code, code_of(samples.pole()).replace("506f6c65", "4d617374")),
  )
  tab = open_game()
  tab.store(:local, "games", "\{\"latest\":\"{code}\"}")
  tab.store(:local, "street", lines.join("\n").replace(whole, damaged))
  tab.reload()
  expect title(tab) == "Lollipop" and your_signs(tab) == ["Pole", "Quilt"]
  choose(tab, "Quilt")
  expect turn_counts(tab) == (1, 1)
}

test "a sign that's won from an older save is marked, and doesn't get its old turns back" {
  tab = open_game()
  tab.store(:local, "street", lot_text(pole_code, false, `"moves":[{"plant":131}],"undone":[]`))
  tab.reload()
  choose(tab, "Pole")
  expect places(tab, "dot") == [(1, 4)]
  click_cell(tab, 6, 4)
  grow(tab)
  expect is_hidden_on(tab, 11)
  tab.reload()
  expect title(tab) == "Lollipop" and your_signs(tab) == ["Pole*"]
  choose(tab, "Pole")
  expect turn_counts(tab) == (0, 0)
}

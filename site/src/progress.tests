import test_tabs { BrowserTab, css, open_blank_tab, open_tab }
import ./player {
  choose, click_cell, enter_shop, grow, hide_at_lollipop, open_game, places, press_all, status,
  title, turn_counts,
}
import ./rules/pictures { plant }
import ./signs/code
import ./signs/samples

with test_tabs

fn tab_that_saved(text: Str) -> BrowserTab {
  tab = open_blank_tab()
  tab.store(:local, "passed", text)
  tab.visit("/")
  tab
}

test "a hat is eaten once, and a new visit picks up at the next sign" {
  tab = open_game()
  hide_at_lollipop(tab)
  tab.click("Undo")
  tab.click("Wait")
  expect tab.count(css(".finale")) == 0
  tab.reload()
  expect tab.texts(css(".rack small")) == ["1 of 12 hats eaten"]
  expect tab.name_of(css(".trophy.eaten")) == "The best cap, eaten"
  expect title(tab) == "Cocktail"
}

test "being spotted earns no hat" {
  tab = open_game()
  click_cell(tab, 6, 4)
  grow(tab)
  expect status(tab).starts_with("Spotted!")
  expect tab.texts(css(".rack small")) == ["0 of 12 hats eaten"]
}

test "the twelfth hat ends the night, whichever sign it's at" {
  tab = tab_that_saved(json.encode(Passed { signs: Sign.all[1..].map(sign => Text(sign.name)) }))
  hide_at_lollipop(tab)
  expect tab.has_text(css(".finale"), "That was his last hat.")
}

test "a save that makes no sense is ignored" {
  tab = tab_that_saved(each("not json", `{"signs": ["zebra"]}`))
  expect tab.texts(css(".brief h2, .rack small")) == ["Lollipop", "0 of 12 hats eaten"]
}

test "a win still counts when the browser can't save it" {
  tab = open_game()
  tab.set_storage_full(true)
  hide_at_lollipop(tab)
  expect tab.is_visible("Next sign")
}

test "the game plays with its sound on, and muting is remembered" {
  tab = open_tab("/")
  hide_at_lollipop(tab)
  expect tab.is_visible("Next sign")
  tab.click("Mute")
  tab.reload()
  expect tab.is_visible("Unmute")
}

test "a half-grown coat outlasts a reload or a look at another sign, and can still be undone" {
  tab = open_game()
  choose(tab, "Cocktail")
  click_cell(tab, 0, 5)
  tab.click("Wait")
  click_cell(tab, 10, 5)
  if each(true, false) {
    tab.reload()
  } else {
    choose(tab, "Fish")
    choose(tab, "Cocktail")
  }

  expect tab.texts(css(".brief h2, .turn.planted")) == ["Cocktail", "1", "3"]
  expect places(tab, "dot") == [(0, 5), (10, 5)]
  tab.click("Undo")
  expect places(tab, "fur") == [(0, 4), (0, 5), (1, 5), (0, 6)]
}

test "a coat that's started over outlasts a reload, and can be redone" {
  tab = open_game()
  choose(tab, "Fish")
  click_cell(tab, 11, 1)
  tab.click("Wait")
  click_cell(tab, 7, 1)
  grown = places(tab, "fur")
  tab.press("r")
  tab.reload()
  expect title(tab) == "Fish"
  expect places(tab, "fur").is_empty() and turn_counts(tab) == (0, 3)
  tab.click("Redo")
  expect places(tab, "fur") == [(11, 1)]
  tab.click("Redo through turn 3, a dot")
  expect places(tab, "fur") == grown and tab.is_disabled("Redo")
}

test "a win that's redone is one hat, and leaves its sign with no turns of either kind" {
  tab = open_game()
  click_cell(tab, 2, 4)
  click_cell(tab, 9, 4)
  grow(tab)
  expect status(tab).starts_with("A perfect match.") and turn_counts(tab) == (9, 0)
  for button in each("Undo;Undo;Redo;Redo", "Start over;Redo through turn 9, a wait").split(';') {
    tab.click(button)
  }

  expect status(tab).starts_with("A perfect match.")
  expect tab.texts(css(".rack small")) == ["1 of 12 hats eaten"]
  choose(tab, "Cocktail")
  choose(tab, "Lollipop")
  expect places(tab, "fur").is_empty() and turn_counts(tab) == (0, 0) and tab.is_disabled("Redo")
}

test "a save from before there was a redo still opens" {
  tab = open_game()
  tab.store(:local, "passed", `{"signs":["lollipop"]}`)
  tab.store(
    :local,
    "games",
    `{"moves":{"lollipop":[],"cocktail":[{"plant":130},{"plant":141}]},"latest":"cocktail"}`,
  )
  tab.reload()
  expect tab.texts(css(".brief h2, .rack small")) == ["Cocktail", "1 of 12 hats eaten"]
  expect places(tab, "dot") == [(0, 4), (11, 4)]
  expect turn_counts(tab) == (2, 0) and tab.is_disabled("Redo")
}

test "saves from before a dot could be moved still open, with their faded turns" {
  tab = open_game()
  (played, undone) = (`[{"plant":131}]`, `[{"plant":141},"wait"]`)
  turns = "\"moves\":{played},\"undone\":{undone}"
  pole = code.code_of(samples.pole())
  tab.store(
    :local,
    "games",
    "\{\"moves\":\{\"fish\":{played}},\"undone\":\{\"fish\":{undone}},\"latest\":\"fish\"}",
  )
  tab.store(:local, "shop", "\{\"uses_neck\":false,\"drips\":[],{turns}}")
  tab.store(:local, "street", "\{\"code\":\"{pole}\",\"is_won\":false,{turns}}")
  tab.reload()
  for name in ["Fish", "Pole", "The shop"] {
    if name == "The shop" { enter_shop(tab) } else { choose(tab, name) }
    expect turn_counts(tab) == (1, 2)
    tab.click("Redo through turn 3, a wait")
    expect turn_counts(tab) == (3, 0) and places(tab, "dot") == [(1, 4), (11, 4)]
  }
}

test "a sign that has been won starts bare again, unless the win is undone" {
  (key, counts) = each(("h", (0, 0)), ("z", (8, 1)), ("r", (0, 9)))
  tab = open_game()
  hide_at_lollipop(tab)
  tab.press(key)
  choose(tab, "Fish")
  choose(tab, "Lollipop")
  expect turn_counts(tab) == counts
}

test "a saved game is played only as far as it makes sense" {
  moves: List<Move> = [plant(2, 4), plant(0, 0), :wait]
  stale = json.encode(Games { moves: Map.of([Sign.lollipop], sign => (Text(sign.name), moves)) })
  off_the_grid = stale.replace("{pictures.at(0, 0)}", "999")
  (text, turn_count) = each((stale, 1), (off_the_grid, 0), (Text("not json"), 0))
  tab = open_game()
  tab.store(:local, "games", text)
  tab.reload()
  expect title(tab) == "Lollipop" and tab.count(css(".turn")) == turn_count
}

test "saved undone turns are kept only as far as they make sense" {
  tab = open_game()
  click_cell(tab, 2, 4)
  click_cell(tab, 9, 4)
  press_all(tab, "w z z")
  (cell, counts) = each((pictures.at(2, 4), (0, 0)), (pictures.at(9, 4), (1, 0)))
  saved = tab.stored(:local, "games") else panic("nothing was saved")
  tab.store(:local, "games", saved.replace("{cell}", "{pictures.at(0, 0)}"))
  tab.reload()
  expect turn_counts(tab) == counts
}

test "turns are saved under these keys, and in these words" {
  pole = samples.pole_code
  tab = open_game(address: "/#{pole}")
  for name in ["Pole", "The shop", "Fish"] {
    if name == "The shop" { enter_shop(tab) } else { choose(tab, name) }
    click_cell(tab, 1, 4)
    press_all(tab, "w z")
  }

  turns = `"moves":[{"plant":131}],"undone":["wait"]`
  saves = tab.stored_keys(:local).map(key => "{key} {tab.stored(:local, key) else ""}")
  expect saves == [
    `games {"moves":{"fish":[{"plant":131}]},"undone":{"fish":["wait"]},"latest":"fish"}`,
    "shop \{\"uses_neck\":false,\"drips\":[],{turns}}",
    "sound false",
    "street/listing/{pole} \{\"hung\":1}",
    "street/turns/{pole} \{{turns}}",
  ]
}

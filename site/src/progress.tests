import random
import test_tabs { BrowserTab, css, open_blank_tab, open_tab }
import ./player { choose, click_cell, drawn_at, enter_shop, grow, hide_at_lollipop, open_game, places, press_all, status, title, turn_counts }
import ./rules/coat { Coat }
import ./rules/pictures { plant }
import ./signs/plans { puzzle_of }
import ./signs/code
import ./signs/samples

with test_tabs

fn tab_that_saved(text: Str) -> BrowserTab {
  tab = open_blank_tab()
  tab.store(:local, "passed", text)
  tab.visit("/")
  tab
}

test "a hat is eaten once, and a new visit picks up at the next sign" {
  tab = open_game()
  hide_at_lollipop(tab)
  tab.click("Undo")
  tab.click("Wait")
  expect tab.count(css(".finale")) == 0
  tab.reload()
  expect tab.texts(css(".rack small")) == ["1 of 12 hats eaten"]
  expect tab.name_of(css(".trophy.eaten")) == "The best cap, eaten"
  expect title(tab) == "Cocktail"
}

test "being spotted earns no hat" {
  tab = open_game()
  click_cell(tab, 6, 4)
  grow(tab)
  expect status(tab).starts_with("Spotted!")
  expect tab.texts(css(".rack small")) == ["0 of 12 hats eaten"]
}

test "two tabs that play at once keep each other's hats" {
  set_time_limit(120s)
  (first, second) = (open_game(), open_game())
  choose(second, "Palm Tree")
  click_cell(first, 2, 4)
  click_cell(second, 11, 3)
  click_cell(first, 9, 4)
  click_cell(second, 1, 5)
  first.click("Let it grow")
  grow(second)
  expect first.texts(css(".rack small")) == ["2 of 12 hats eaten"]
  expect second.texts(css(".brief h2")) == ["Palm Tree"]
}

test "the twelfth hat ends the night, whichever sign it's at" {
  tab = tab_that_saved(json.encode(Passed { signs: Sign.all[1..].map(sign => Text(sign.name)) }))
  hide_at_lollipop(tab)
  expect tab.has_text(css(".finale"), "That was his last hat.")
}

test "a save that makes no sense is ignored" {
  tab = tab_that_saved(each("not json", `{"signs": ["zebra"]}`))
  expect tab.texts(css(".brief h2, .rack small")) == ["Lollipop", "0 of 12 hats eaten"]
}

test "a win still counts when the browser can't save it" {
  tab = open_game()
  tab.set_storage_full(true)
  hide_at_lollipop(tab)
  expect tab.is_visible("Next sign")
}

test "the game plays with its sound on, and muting is remembered" {
  tab = open_tab("/")
  hide_at_lollipop(tab)
  expect tab.is_visible("Next sign")
  tab.click("Mute")
  tab.reload()
  expect tab.is_visible("Unmute")
}

test "a half-grown coat outlasts a reload or a look at another sign, and can still be undone" {
  tab = open_game()
  choose(tab, "Cocktail")
  click_cell(tab, 0, 5)
  tab.click("Wait")
  click_cell(tab, 10, 5)
  if each(true, false) {
    tab.reload()
  } else {
    choose(tab, "Fish")
    choose(tab, "Cocktail")
  }

  expect tab.texts(css(".brief h2, .turn.planted")) == ["Cocktail", "1", "3"]
  expect places(tab, "dot") == [(0, 5), (10, 5)]
  tab.click("Undo")
  expect places(tab, "fur") == [(0, 4), (0, 5), (1, 5), (0, 6)]
}

type Step = plant | wait | undo | redo | press_turn | start_over | change_sign | reload

// A plain model of a sign's timeline: all of its moves, and how many of them are played.
data Line { moves: List<Move> = [], played: Int = 0 }

fn Line.coat(self, sign: Sign) -> Coat {
  var grown = puzzle_of(sign).start
  for move in @moves[..@played] { grown = grown.after(move) }
  grown
}

fn Line.play(edit self, sign: Sign, move: Move) {
  if not @coat(sign).allows(move) or puzzle_of(sign).judge(@coat(sign)) != :unfinished { return }
  if @moves.get(@played) is some(:plant(_)) and move != :wait { @moves[@played] = move }
  if @moves.get(@played) != move { @moves = @moves[..@played] + [move] }
  @played += 1
}

fn Line.redo_through(edit self, sign: Sign, turn: Int) {
  for index in @played..min(turn, @moves.size) {
    if @played == index { @play(sign, copy @moves[index]) }
  }
}

test "only a move, going back or a redo changes a sign's coat and its turns" {
  set_time_limit(180s)
  var rng = random.new(each(0..4)), sign = Sign.lollipop
  var lines = Sign.all.map(_ => Line {})
  tab = open_game()
  for _ in 0..60 {
    edit line = lines[Int(sign)]
    match Step.all[rng.below(Step.all.size)] {
      :plant => {
        (x, y) = (1 + rng.below(11), rng.below(9))
        click_cell(tab, x, y)
        line.play(sign, plant(x, y))
      }
      :wait => {
        tab.press("w")
        line.play(sign, :wait)
      }
      :undo => {
        tab.press("z")
        line.played = max(line.played - 1, 0)
      }
      :redo => {
        tab.press("y")
        line.redo_through(sign, line.played + 1)
      }
      :press_turn => {
        if line.moves.is_empty() { continue }
        turn = 1 + rng.below(line.moves.size)
        tab.click(css(".turn", text: "{turn}"))
        if turn > line.played { line.redo_through(sign, turn) } else { line.played = turn - 1 }
      }
      :start_over => {
        tab.press("r")
        line.played = 0
      }
      :change_sign => {
        sign = [Sign.lollipop, Sign.fish, Sign.boot][rng.below(3)]
        choose(tab, sign.title)
      }
      :reload => {
        tab.reload()
        choose(tab, sign.title)
      }
    }

    expected = lines[Int(sign)]
    expect turn_counts(tab) == (expected.played, expected.moves.size - expected.played)
    expect tab.count(css(".fur")) == expected.coat(sign).marks.count(mark => mark.is_patch())
  }
}

test "however its dots are moved, a sign's turns keep their numbers and cells" {
  set_time_limit(180s)
  sign = each(Sign.lollipop, Sign.fish, Sign.boot)
  var rng = random.new(sign.number()), line = Line {}
  tab = open_game()
  choose(tab, sign.title)
  for (x, y) in [(1, 1), (11, 7), (1, 7), (11, 1), (6, 4)] {
    click_cell(tab, x, y)
    line.play(sign, plant(x, y))
  }

  for _ in 0..8 {
    tab.press("w")
    line.play(sign, :wait)
  }

  for _ in 0..15 {
    line.played = rng.below(min(line.played, line.moves.count(move => move != :wait)))
    tab.click("Undo from turn {line.played + 1}, a dot")
    (x, y) = (1 + rng.below(11), rng.below(9))
    click_cell(tab, x, y)
    line.play(sign, plant(x, y))
    if rng.below(3) == 0 { tab.reload() }
    tab.click("Redo through turn {line.moves.size}, a wait")
    line.redo_through(sign, line.moves.size)

    expect turn_counts(tab) == (line.played, line.moves.size - line.played)
    for index, move in line.moves[..line.played] {
      :plant(cell) = move else continue
      expect tab.texts(drawn_at("dot", grid.column(cell), grid.row(cell))) == ["{index + 1}"]
    }
  }
}

test "a coat that's started over outlasts a reload, and can be redone" {
  tab = open_game()
  choose(tab, "Fish")
  click_cell(tab, 11, 1)
  tab.click("Wait")
  click_cell(tab, 7, 1)
  grown = places(tab, "fur")
  tab.press("r")
  tab.reload()
  expect title(tab) == "Fish"
  expect places(tab, "fur").is_empty() and turn_counts(tab) == (0, 3)
  tab.click("Redo")
  expect places(tab, "fur") == [(11, 1)]
  tab.click("Redo through turn 3, a dot")
  expect places(tab, "fur") == grown and tab.is_disabled("Redo")
}

test "a win that's redone is one hat, and leaves its sign with no turns of either kind" {
  tab = open_game()
  click_cell(tab, 2, 4)
  click_cell(tab, 9, 4)
  grow(tab)
  expect status(tab).starts_with("A perfect match.") and turn_counts(tab) == (9, 0)
  for button in each("Undo;Undo;Redo;Redo", "Start over;Redo through turn 9, a wait").split(';') {
    tab.click(button)
  }

  expect status(tab).starts_with("A perfect match.")
  expect tab.texts(css(".rack small")) == ["1 of 12 hats eaten"]
  choose(tab, "Cocktail")
  choose(tab, "Lollipop")
  expect places(tab, "fur").is_empty() and turn_counts(tab) == (0, 0) and tab.is_disabled("Redo")
}

test "a save from before there was a redo still opens" {
  tab = open_game()
  tab.store(:local, "passed", `{"signs":["lollipop"]}`)
  tab.store(
    :local,
    "games",
    `{"moves":{"lollipop":[],"cocktail":[{"plant":130},{"plant":141}]},"latest":"cocktail"}`,
  )
  tab.reload()
  expect tab.texts(css(".brief h2, .rack small")) == ["Cocktail", "1 of 12 hats eaten"]
  expect places(tab, "dot") == [(0, 4), (11, 4)]
  expect turn_counts(tab) == (2, 0) and tab.is_disabled("Redo")
}

test "saves from before a dot could be moved still open, with their faded turns" {
  tab = open_game()
  (played, undone) = (`[{"plant":131}]`, `[{"plant":141},"wait"]`)
  turns = "\"moves\":{played},\"undone\":{undone}"
  pole = code.code_of(samples.pole())
  tab.store(
    :local,
    "games",
    "\{\"moves\":\{\"fish\":{played}},\"undone\":\{\"fish\":{undone}},\"latest\":\"fish\"}",
  )
  tab.store(:local, "shop", "\{\"uses_neck\":false,\"drips\":[],{turns}}")
  tab.store(:local, "street", "\{\"code\":\"{pole}\",\"is_won\":false,{turns}}")
  tab.reload()
  for name in ["Fish", "Pole", "The shop"] {
    if name == "The shop" { enter_shop(tab) } else { choose(tab, name) }
    expect turn_counts(tab) == (1, 2)
    tab.click("Redo through turn 3, a wait")
    expect turn_counts(tab) == (3, 0) and places(tab, "dot") == [(1, 4), (11, 4)]
  }
}

test "two tabs keep each other's undone turns" {
  (first, second) = (open_game(), open_game())
  click_cell(first, 2, 4)
  first.press("r")
  second.press("y")
  choose(second, "Fish")
  press_all(second, "w w z")
  first.reload()
  expect turn_counts(first) == (1, 1)
  choose(first, "Lollipop")
  expect turn_counts(first) == (0, 1)
}

test "a sign that has been won starts bare again, unless the win is undone" {
  (key, counts) = each(("h", (0, 0)), ("z", (8, 1)), ("r", (0, 9)))
  tab = open_game()
  hide_at_lollipop(tab)
  tab.press(key)
  choose(tab, "Fish")
  choose(tab, "Lollipop")
  expect turn_counts(tab) == counts
}

test "two tabs keep each other's coats, and neither's board changes under its player" {
  (first, second) = (open_game(), open_game())
  click_cell(first, 2, 4)
  second.press("r")
  choose(second, "Palm Tree")
  click_cell(second, 11, 3)
  expect places(first, "dot") == [(2, 4)]
  first.reload()
  expect places(first, "dot") == [(11, 3)]
  choose(first, "Lollipop")
  expect places(first, "dot") == [(2, 4)]
}

test "a saved game is played only as far as it makes sense" {
  moves: List<Move> = [plant(2, 4), plant(0, 0), :wait]
  stale = json.encode(Games { moves: Map.of([Sign.lollipop], sign => (Text(sign.name), moves)) })
  off_the_grid = stale.replace("{pictures.at(0, 0)}", "999")
  (text, turn_count) = each((stale, 1), (off_the_grid, 0), (Text("not json"), 0))
  tab = open_game()
  tab.store(:local, "games", text)
  tab.reload()
  expect title(tab) == "Lollipop" and tab.count(css(".turn")) == turn_count
}

test "saved undone turns are kept only as far as they make sense" {
  tab = open_game()
  click_cell(tab, 2, 4)
  click_cell(tab, 9, 4)
  press_all(tab, "w z z")
  (cell, counts) = each((pictures.at(2, 4), (0, 0)), (pictures.at(9, 4), (1, 0)))
  saved = tab.stored(:local, "games") else panic("nothing was saved")
  tab.store(:local, "games", saved.replace("{cell}", "{pictures.at(0, 0)}"))
  tab.reload()
  expect turn_counts(tab) == counts
}

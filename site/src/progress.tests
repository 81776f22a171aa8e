import random
import test_tabs { BrowserTab, css, open_blank_tab, open_tab }
import ./player { choose, grow, hide_at_lollipop, open_game, places, plant, status }
import ./rules/attempt { Attempt }
import ./rules/pictures
import ./signs/plans { puzzle_of }

with test_tabs

fn tab_that_saved(text: Str) -> BrowserTab {
  tab = open_blank_tab()
  tab.store(:local, "passed", text)
  tab.visit("/")
  tab
}

test "a hat is eaten once, and a new visit picks up at the next sign" {
  tab = open_game()
  hide_at_lollipop(tab)
  tab.click("Undo")
  tab.click("Wait")
  expect tab.count(css(".finale")) == 0
  tab.reload()
  expect tab.texts(css(".rack small")) == ["1 of 12 hats eaten"]
  expect tab.name_of(css(".trophy.eaten")) == "The best cap, eaten"
  expect tab.texts(css(".brief h2")) == ["Cocktail"]
}

test "being spotted earns no hat" {
  tab = open_game()
  plant(tab, 6, 4)
  grow(tab)
  expect status(tab).starts_with("Spotted!")
  expect tab.texts(css(".rack small")) == ["0 of 12 hats eaten"]
}

test "two tabs that play at once keep each other's hats" {
  set_time_limit(120s)
  (first, second) = (open_game(), open_game())
  choose(second, "Palm Tree")
  plant(first, 2, 4)
  plant(second, 11, 3)
  plant(first, 9, 4)
  plant(second, 1, 5)
  first.click("Let it grow")
  grow(second)
  expect first.texts(css(".rack small")) == ["2 of 12 hats eaten"]
  expect second.texts(css(".brief h2")) == ["Palm Tree"]
}

test "the twelfth hat ends the night, whichever sign it's at" {
  tab = tab_that_saved(json.encode(Passed { signs: Sign.all[1..].map(sign => Text(sign.name)) }))
  hide_at_lollipop(tab)
  expect tab.has_text(css(".finale"), "That was his last hat.")
}

test "a save that makes no sense is ignored" {
  tab = tab_that_saved(each("not json", `{"signs": ["zebra"]}`))
  expect tab.texts(css(".brief h2, .rack small")) == ["Lollipop", "0 of 12 hats eaten"]
}

test "a win still counts when the browser can't save it" {
  tab = open_game()
  tab.set_storage_full(true)
  hide_at_lollipop(tab)
  expect tab.is_visible("Next sign")
}

test "the game plays with its sound on, and muting is remembered" {
  tab = open_tab("/")
  hide_at_lollipop(tab)
  expect tab.is_visible("Next sign")
  tab.click("Mute")
  tab.reload()
  expect tab.is_visible("Unmute")
}

test "a half-grown coat outlasts a reload or a look at another sign, and can still be undone" {
  tab = open_game()
  choose(tab, "Cocktail")
  plant(tab, 0, 5)
  tab.click("Wait")
  plant(tab, 10, 5)
  if each(true, false) {
    tab.reload()
  } else {
    choose(tab, "Fish")
    choose(tab, "Cocktail")
  }

  expect tab.texts(css(".brief h2, .turn.planted")) == ["Cocktail", "1", "3"]
  expect places(tab, "dot") == [(0, 5), (10, 5)]
  tab.click("Undo")
  expect places(tab, "fur") == [(0, 4), (0, 5), (1, 5), (0, 6)]
}

type Step = plant | wait | undo | start_over | change_sign | reload

test "only a move, an undo or starting over changes the coat at a sign" {
  set_time_limit(180s)
  var rng = random.new(each(0..4)), sign = Sign.lollipop
  var attempts = Sign.all.map(it => Attempt(puzzle_of(it).start))
  tab = open_game()
  for _ in 0..40 {
    match Step.all[rng.below(Step.all.size)] {
      :plant => {
        (x, y) = (1 + rng.below(11), rng.below(9))
        plant(tab, x, y)
        _ = attempts[Int(sign)].play(pictures.plant(x, y))
      }
      :wait => {
        tab.press("w")
        _ = attempts[Int(sign)].play(:wait)
      }
      :undo => {
        tab.press("z")
        attempts[Int(sign)].rewind(max(attempts[Int(sign)].turns.size - 1, 0))
      }
      :start_over => {
        tab.press("r")
        attempts[Int(sign)].rewind(0)
      }
      :change_sign => {
        sign = [Sign.lollipop, Sign.fish, Sign.boot][rng.below(3)]
        choose(tab, sign.title)
      }
      :reload => {
        tab.reload()
        choose(tab, sign.title)
      }
    }

    expected = attempts[Int(sign)]
    expect tab.count(css(".played .turn")) == expected.turns.size
    expect tab.count(css(".fur")) == expected.coat.marks.count(mark => mark.is_patch())
  }
}

test "a sign that has been won starts bare again, unless the win is undone" {
  (key, turn_count) = each(("h", 0), ("z", 8))
  tab = open_game()
  hide_at_lollipop(tab)
  tab.press(key)
  choose(tab, "Fish")
  choose(tab, "Lollipop")
  expect tab.count(css(".turn")) == turn_count
}

test "two tabs keep each other's coats, and neither's board changes under its player" {
  (first, second) = (open_game(), open_game())
  plant(first, 2, 4)
  second.press("r")
  choose(second, "Palm Tree")
  plant(second, 11, 3)
  expect places(first, "dot") == [(2, 4)]
  first.reload()
  expect places(first, "dot") == [(11, 3)]
  choose(first, "Lollipop")
  expect places(first, "dot") == [(2, 4)]
}

test "a saved game is played only as far as it makes sense" {
  moves: List<Move> = [pictures.plant(2, 4), pictures.plant(0, 0), :wait]
  stale = json.encode(Games { moves: Map.of([Sign.lollipop], sign => (Text(sign.name), moves)) })
  off_the_grid = stale.replace("{pictures.at(0, 0)}", "999")
  (text, turn_count) = each((stale, 1), (off_the_grid, 0), (Text("not json"), 0))
  tab = open_game()
  tab.store(:local, "games", text)
  tab.reload()
  expect tab.texts(css(".brief h2")) == ["Lollipop"] and tab.count(css(".turn")) == turn_count
}

// Two tabs that share one browser's saves.
import random
import test_tabs { BrowserTab, css }
import ./player {
  choose, click_cell, click_cells, grow, hang_as, is_hidden_on, muted_tab, open_game, open_shop,
  open_street, places, plant_mast, press_all, take_down, title, turn_counts, your_signs,
}
import ./signs/code { code_of }
import ./signs/made { MadeSign }
import ./signs/samples

with test_tabs

test "two tabs that play at once keep each other's hats" {
  set_time_limit(120s)
  (first, second) = (open_game(), open_game())
  choose(second, "Palm Tree")
  click_cell(first, 2, 4)
  click_cell(second, 11, 3)
  click_cell(first, 9, 4)
  click_cell(second, 1, 5)
  first.click("Let it grow")
  grow(second)
  expect first.texts(css(".rack small")) == ["2 of 12 hats eaten"]
  expect second.texts(css(".brief h2")) == ["Palm Tree"]
}

test "two tabs keep each other's coats, and neither's board changes under its player" {
  (first, second) = (open_game(), open_game())
  click_cell(first, 2, 4)
  second.press("r")
  choose(second, "Palm Tree")
  click_cell(second, 11, 3)
  expect places(first, "dot") == [(2, 4)]
  first.reload()
  expect places(first, "dot") == [(11, 3)]
  choose(first, "Lollipop")
  expect places(first, "dot") == [(2, 4)]
}

test "two tabs keep each other's undone turns" {
  (first, second) = (open_game(), open_game())
  click_cell(first, 2, 4)
  first.press("r")
  second.press("y")
  choose(second, "Fish")
  press_all(second, "w w z")
  first.reload()
  expect turn_counts(first) == (1, 1)
  choose(first, "Lollipop")
  expect turn_counts(first) == (0, 1)
}

test "two tabs that hang signs at once keep both, unless they're the same" {
  (other_dot, expected) = each(((8, 4), "Pole Mast"), ((6, 4), "Pole"))
  (first, second) = (open_shop(), open_shop())
  click_cells(first, [(1, 4), (6, 4)])
  click_cells(second, [(1, 4), other_dot])
  first.click("Let it grow")
  grow(second)
  hang_as(first, "Pole")
  hang_as(second, "Mast")
  expect your_signs(first).join(" ") == expected and your_signs(second).join(" ") == expected
}

test "a tab that's still playing a removed sign doesn't bring it back" {
  first = open_street([samples.pole()])
  second = open_game()
  choose(first, "Pole")
  take_down(second, "Pole")
  choose(second, "Fish")
  click_cell(second, 11, 1)
  plant_mast(first)
  grow(first)
  expect is_hidden_on(first, 12)
  first.reload()
  expect your_signs(first).is_empty() and title(first) == "Fish"
}

test "a tab that has missed a removal doesn't bring the sign back, and can receive it afresh" {
  code = code_of(samples.pole())
  tab = open_street([samples.pole()])
  choose(tab, "Pole")
  tab.store(:local, "street/listing/{code}", none, is_heard: false)
  plant_mast(tab)
  expect your_signs(open_game()).is_empty()
  tab.visit("/#{code}")
  expect your_signs(open_game()) == ["Pole"] and turn_counts(tab) == (0, 0)
}

// A tab hears of another's save only after a moment. Test tabs hear at once, so the tests below
// use separate browsers, and carry the saves between them.

const post = "0100000400506f73748588c3c3c3c3c3c3c3c3c3"
const gap = "0100000300476170a55dc3c3c3c3c3c3c3c3c3"

fn saves_of(tab: BrowserTab) -> Map<Text, Text?> {
  Map.of(tab.stored_keys(:local), key => (key, tab.stored(:local, key)))
}

// Neither tab knows of what the other does in these steps. Where both save under one key, it's the
// later one's text that stays.
fn at_once(earlier: BrowserTab, later: BrowserTab, steps: fn()) {
  before = saves_of(earlier)
  steps()
  var changes = Map<Text, Text?>()
  for tab in [earlier, later] {
    for key in before.keys() + tab.stored_keys(:local) {
      text = tab.stored(:local, key)
      if text != (before.get(key) else none) { changes[key] = text }
    }
  }

  for key, text in changes {
    for tab in [earlier, later] {
      if tab.stored(:local, key) != text { tab.store(:local, key, text) }
    }
  }
}

test "a sign that's received just as another tab saves a wait is kept, and so is the wait" {
  (first, second) = (muted_tab(browser: "first"), muted_tab(browser: "second"))
  at_once(first, second, () => {
    first.visit("/#{post}")
    click_cell(first, 0, 1)
  })

  (earlier, later) = each((second, first), (first, second))
  at_once(earlier, later, () => {
    second.visit("/#{gap}")
    first.press("w")
  })

  click_cell(second, 9, 6)
  second.reload()
  expect your_signs(second) == ["Post", "Gap"]
  expect title(second) == "Gap" and turn_counts(second) == (1, 0)
  choose(second, "Post")
  expect turn_counts(second) == (2, 0)
}

type Deed = receive | play | remove

fn carry_out(tab: BrowserTab, deed: Deed, sign: MadeSign) {
  match deed {
    :receive => tab.visit("/#{code_of(sign)}")
    :remove => take_down(tab, sign.name)
    :play => {
      choose(tab, sign.name)
      tab.press("w")
    }
  }
}

test "whatever two tabs do at once, a sign stays just until it's removed, in order, with its turns" {
  set_time_limit(180s)
  signs = [samples.pole(), samples.thick_pole(), samples.scarf(), samples.quilt()]
  var rng = random.new(each(0..6))
  tabs = [muted_tab(browser: "first"), muted_tab(browser: "second")]

  // Two of the signs begin in a save of the older kind, which had the whole street under one key.
  lots = signs[..2].map(sign => "\{\"code\":\"{code_of(sign)}\",\"moves\":[\"wait\"]}")
  for tab in tabs {
    tab.store(:local, "street", lots.join("\n"))
    tab.visit("/")
  }

  // Each sign in the street, with the round that it came in and the turns that it has.
  var street = Map.of(signs[..2], sign => (copy sign.name, (0, 1)))
  for round in 1..=8 {
    deeds = tabs.map(_ => {
      sign = signs[rng.below(signs.size)]
      (if street.has(sign.name) { [Deed.play, Deed.remove][rng.below(2)] } else { :receive }, sign)
    })

    at_once(tabs[0], tabs[1], () => {
      for index, (deed, sign) in deeds { carry_out(tabs[index], deed, sign) }
    })

    before = copy street
    for (deed, sign) in deeds {
      (since, turns) = before.get(sign.name) else (round, -1)
      street[sign.name] = (since, turns + 1)
    }

    street.retain(
      (name, _) => not deeds.any(((deed, sign)) => deed == :remove and sign.name == name)
    )
    for tab in tabs { tab.reload() }
    listed = your_signs(tabs[0])
    expect listed.sorted() == street.keys().sorted()
    expect listed == listed.sorted_by(name => street[name].0)
    for name in listed {
      choose(tabs[0], name)
      expect turn_counts(tabs[0]) == (street[name].1, 0)
    }
  }
}

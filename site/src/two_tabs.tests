// A tab hears of another's save only after a moment. Test tabs hear at once, so these two are in
// separate browsers, and the tests carry the saves between them.
import random
import test_tabs { BrowserTab }
import ./player { choose, click_cell, muted_tab, take_down, title, turn_counts, your_signs }
import ./signs/code { code_of }
import ./signs/made { MadeSign }
import ./signs/samples

with test_tabs

const post = "0100000400506f73748588c3c3c3c3c3c3c3c3c3"
const gap = "0100000300476170a55dc3c3c3c3c3c3c3c3c3"

fn saves_of(tab: BrowserTab) -> Map<Text, Text?> {
  Map.of(tab.stored_keys(:local), key => (key, tab.stored(:local, key)))
}

// Neither tab knows of what the other does in these steps. Where both save under one key, it's the
// later one's text that stays.
fn at_once(earlier: BrowserTab, later: BrowserTab, steps: fn()) {
  before = saves_of(earlier)
  steps()
  var changes = Map<Text, Text?>()
  for tab in [earlier, later] {
    for key in before.keys() + tab.stored_keys(:local) {
      text = tab.stored(:local, key)
      if text != (before.get(key) else none) { changes[key] = text }
    }
  }

  for key, text in changes {
    for tab in [earlier, later] {
      if tab.stored(:local, key) != text { tab.store(:local, key, text) }
    }
  }
}

test "a sign that's received just as another tab saves a wait is kept, and so is the wait" {
  (first, second) = (muted_tab(browser: "first"), muted_tab(browser: "second"))
  at_once(first, second, () => {
    first.visit("/#{post}")
    click_cell(first, 0, 1)
  })

  (earlier, later) = each((second, first), (first, second))
  at_once(earlier, later, () => {
    second.visit("/#{gap}")
    first.press("w")
  })

  click_cell(second, 9, 6)
  second.reload()
  expect your_signs(second) == ["Post", "Gap"]
  expect title(second) == "Gap" and turn_counts(second) == (1, 0)
  choose(second, "Post")
  expect turn_counts(second) == (2, 0)
}

type Deed = receive | play | remove

fn carry_out(tab: BrowserTab, deed: Deed, sign: MadeSign) {
  match deed {
    :receive => tab.visit("/#{code_of(sign)}")
    :remove => take_down(tab, sign.name)
    :play => {
      choose(tab, sign.name)
      tab.press("w")
    }
  }
}

test "whatever two tabs do at once, a sign stays just until it's removed, in order, with its turns" {
  set_time_limit(180s)
  signs = [samples.pole(), samples.thick_pole(), samples.scarf(), samples.quilt()]
  var rng = random.new(each(0..6))
  tabs = [muted_tab(browser: "first"), muted_tab(browser: "second")]

  // Two of the signs begin in a save of the older kind, which had the whole street under one key.
  lots = signs[..2].map(sign => "\{\"code\":\"{code_of(sign)}\",\"moves\":[\"wait\"]}")
  for tab in tabs {
    tab.store(:local, "street", lots.join("\n"))
    tab.visit("/")
  }

  // Each sign in the street, with the round that it came in and the turns that it has.
  var street = Map.of(signs[..2], sign => (copy sign.name, (0, 1)))
  for round in 1..=8 {
    deeds = tabs.map(_ => {
      sign = signs[rng.below(signs.size)]
      (if street.has(sign.name) { [Deed.play, Deed.remove][rng.below(2)] } else { :receive }, sign)
    })

    at_once(tabs[0], tabs[1], () => {
      for index, (deed, sign) in deeds { carry_out(tabs[index], deed, sign) }
    })

    before = copy street
    for (deed, sign) in deeds {
      (since, turns) = before.get(sign.name) else (round, -1)
      street[sign.name] = (since, turns + 1)
    }

    street.retain(
      (name, _) => not deeds.any(((deed, sign)) => deed == :remove and sign.name == name)
    )
    for tab in tabs { tab.reload() }
    listed = your_signs(tabs[0])
    expect listed.sorted() == street.keys().sorted()
    expect listed == listed.sorted_by(name => street[name].0)
    for name in listed {
      choose(tabs[0], name)
      expect turn_counts(tabs[0]) == (street[name].1, 0)
    }
  }
}

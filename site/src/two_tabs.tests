// A tab hears of another's save only after a moment. Test tabs hear at once, so these two are in
// separate browsers, and the tests carry the saves between them.
import test_tabs { BrowserTab, open_blank_tab }
import ./player { choose, plant, title, turn_counts, your_signs }

with test_tabs

const post = "0100000400506f73748588c3c3c3c3c3c3c3c3c3"
const gap = "0100000300476170a55dc3c3c3c3c3c3c3c3c3"

fn saves_of(tab: BrowserTab) -> Map<Text, Text?> {
  Map.of(tab.stored_keys(:local), key => (key, tab.stored(:local, key)))
}

fn blank_tab(browser: Str) -> BrowserTab {
  tab = open_blank_tab(browser: browser)
  tab.store(:local, "sound", "false")
  tab
}

// Neither tab knows of what the other does in these steps. Where both save under one key, it's the
// later one's text that stays.
fn at_once(earlier: BrowserTab, later: BrowserTab, steps: fn()) {
  before = saves_of(earlier)
  steps()
  var changes = Map<Text, Text?>()
  for tab in [earlier, later] {
    for key in before.keys() + tab.stored_keys(:local) {
      text = tab.stored(:local, key)
      if text != (before.get(key) else none) { changes[key] = text }
    }
  }

  for key, text in changes {
    for tab in [earlier, later] {
      if tab.stored(:local, key) != text { tab.store(:local, key, text) }
    }
  }
}

test "a sign that's received just as another tab saves a wait is kept, and so is the wait" {
  (first, second) = (blank_tab("first"), blank_tab("second"))
  at_once(first, second, () => {
    first.visit("/#{post}")
    plant(first, 0, 1)
  })

  (earlier, later) = each((second, first), (first, second))
  at_once(earlier, later, () => {
    second.visit("/#{gap}")
    first.press("w")
  })

  plant(second, 9, 6)
  second.reload()
  expect your_signs(second) == ["Post", "Gap"]
  expect title(second) == "Gap" and turn_counts(second) == (1, 0)
  choose(second, "Post")
  expect turn_counts(second) == (2, 0)
}

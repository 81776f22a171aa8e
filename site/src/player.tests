// What the page tests do to the board, and read back from it. Places are counted from 0 in the
// tests, and from 1 in the page's words.
import test_tabs { BrowserTab, css, open_blank_tab, wait }
import ./signs/code { code_of }
import ./signs/made { MadeSign }

// The game is muted, since sound would move every test from the simulated browser to Chromium.
pub fn muted_tab(browser: Str = "tab") -> BrowserTab {
  tab = open_blank_tab(browser: browser)
  tab.store(:local, "sound", "false")
  tab
}

pub fn open_game(address: Str = "/") -> BrowserTab {
  tab = muted_tab()
  tab.visit(address)
  tab
}

// Whatever has this class, at a column and a row.
pub fn drawn_at(class: Str, x: Int, y: Int) -> Text {
  css(".board .{class}[transform='translate({x} {y})']")
}

pub fn click_cell(tab: BrowserTab, x: Int, y: Int) { tab.click(drawn_at("square", x, y)) }

pub fn click_cells(tab: BrowserTab, dots: [(Int, Int)]) {
  for (x, y) in dots { click_cell(tab, x, y) }
}

// The columns and rows where something with this class is drawn, in reading order.
pub fn places(tab: BrowserTab, class: Str) -> List<(Int, Int)> {
  var found = List<(Int, Int)>()
  for y in -6..9 {
    if tab.count(css(".board .{class}[transform$=' {y})']")) == 0 { continue }
    for x in 0..13 {
      if tab.count(drawn_at(class, x, y)) > 0 { found.push((x, y)) }
    }
  }

  found
}

pub fn choose(tab: BrowserTab, title: Str) {
  tab.click("Signs")
  tab.click(css(".tile", showing: title))
}

pub fn status(tab: BrowserTab) -> Text { tab.texts(css(".report [role=status]")).join("") }

pub fn grow(tab: BrowserTab) {
  tab.click("Let it grow")
  wait(6s)
}

pub fn hide_at_lollipop(tab: BrowserTab) {
  click_cell(tab, 2, 4)
  click_cell(tab, 9, 4)
  for _ in 0..7 { tab.click("Wait") }
}

pub fn press_all(tab: BrowserTab, keys: Str) {
  for key in keys.split(' ') { tab.press(key) }
}

// Presses Tab, or another key, until the target has the focus.
pub fn tab_to(tab: BrowserTab, target: Str, key: Str = "tab") {
  for _ in 0..30 {
    tab.press(key)
    if tab.is_focused(target) { return }
  }

  panic("tabbing never reached its target")
}

// How many turns the timeline shows as played, and how many as undone.
pub fn turn_counts(tab: BrowserTab) -> (Int, Int) {
  (tab.count(css(".played .turn")), tab.count(css(".undone .turn")))
}

// Presses a turn in the timeline, whether it's played or undone.
pub fn press_turn(tab: BrowserTab, turn: Int) { tab.click(css(".turn", text: "{turn}")) }

pub fn is_hidden_on(tab: BrowserTab, turn: Int) -> Bool {
  status(tab).starts_with("A perfect match.") and turn_counts(tab) == (turn, 0)
}

pub fn enter_shop(tab: BrowserTab) {
  tab.click("Signs")
  tab.click("Open the shop")
}

pub fn open_shop() -> BrowserTab {
  tab = open_game()
  enter_shop(tab)
  tab
}

pub fn hang_as(tab: BrowserTab, name: Str, color: Str = "pink") {
  tab.click("Hang it")
  tab.type("Name", name)
  tab.click(color)
  tab.click("Hang the sign")
}

pub fn title(tab: BrowserTab) -> Text { tab.texts(css(".brief h2")).join("") }

// The names in Your street, with a star after each that's marked as won.
pub fn your_signs(tab: BrowserTab) -> List<Text> {
  tab.click("Signs")
  won = tab.texts(css(".made .tile:has(.won)"))
  names = tab.texts(css(".made .tile")).map(name => if won.has(name) { "{name}*" } else { name })
  tab.click("Close")
  names
}

pub fn follow_hints(tab: BrowserTab) {
  while tab.is_enabled("Wait") {
    tab.click("Hint")
    if status(tab) == "So far, so good. Wait a turn." {
      tab.click("Wait")
    } else {
      place = tab.attribute(css(".hint"), "transform") else panic("the ring has no place")
      tab.click(css(".square[transform='{place}']"))
    }
  }
}

pub fn take_down(tab: BrowserTab, name: Str, answer: Str = "Remove") {
  tab.click("Signs")
  tab.click("Remove {name}")
  tab.click(css(".confirm button", text: answer))
  tab.click("Close")
}

// Another way to grow the Pole's tubes.
pub fn plant_mast(tab: BrowserTab) {
  click_cell(tab, 8, 1)
  tab.click("Wait")
  click_cell(tab, 2, 1)
}

// Opens the game with these signs saved in Your street.
pub fn open_street(made: [MadeSign]) -> BrowserTab {
  tab = open_game()
  for index, sign in made {
    tab.store(:local, "street/listing/{code_of(sign)}", "\{\"hung\":{index + 1}}")
  }

  tab.reload()
  tab.set_frame_rate(4)
  tab
}

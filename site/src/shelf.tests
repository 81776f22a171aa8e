// Your street, when the browser won't save it.
import test_tabs { css }
import ./player { click_cell, muted_tab, open_street, title, turn_counts, your_signs }
import ./signs/code { code_of }
import ./signs/samples { pole_code }

with test_tabs

const warning = "Your street couldn't be saved on this device."

test "the page says when a sign can't be saved, and saves it once there's room" {
  tab = open_street([samples.pole()])
  tab.set_storage_full(true)
  tab.visit("/#{code_of(samples.scarf())}")
  expect tab.is_visible(warning)
  tab.set_storage_full(false)
  click_cell(tab, 9, -1)
  expect not tab.is_visible(warning)
  tab.reload()
  expect your_signs(tab) == ["Pole", "Scarf"] and turn_counts(tab) == (1, 0)
}

test "the page says so once for a sign and once for its turns, and not after every move" {
  tab = muted_tab()
  tab.set_storage_full(true)
  tab.visit("/#{pole_code}")
  for x in [1, 6] {
    expect tab.is_visible(warning)
    tab.click(css(".refusal button", text: "OK"))
    click_cell(tab, x, 4)
  }

  expect not tab.is_visible(warning)
  tab.set_storage_full(false)
  tab.click("Wait")
  tab.reload()
  expect title(tab) == "Pole" and turn_counts(tab) == (3, 0)
}

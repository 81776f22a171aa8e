import test_tabs { css, open_tab }
import ../player { plant }

with test_tabs

test "the keeper comes round the corner as the coat fills in, and backs off with an undo" {
  tab = open_tab("/")
  plant(tab, 6, 4)
  for _ in 0..9 { tab.click("Wait") }
  expect tab.attribute(css(".patrol"), "transform") == "translate(-5.80 15.3)"
  tab.click("Start over")
  expect tab.attribute(css(".patrol"), "transform") == "translate(-9.60 15.3)"
}

import test_tabs { css, open_tab }
import ./playing { heading, traced }

with test_tabs

test "the number keys take the turnings as they're listed, and Backspace takes one back" {
  set_time_limit(120s)
  tab = open_tab("/")
  for key in ["2", "1", "2", "1"] { tab.press(key) }
  expect heading(tab) == "At the mud" and traced(tab) == 3
  tab.press("backspace")
  expect heading(tab) == "At the paint"
  tab.press("h")
  tab.press("h")
  tab.press("h")
  expect tab.count(css(".hint")) == 1
    and tab.attribute(css(".prize"), "aria-label") == "2 bones to earn"
}

test "a number key that's held down takes just one turning" {
  set_time_limit(120s)
  tab = open_tab("/")
  tab.key_down("1")
  tab.key_repeat("1")
  expect traced(tab) == 1
}

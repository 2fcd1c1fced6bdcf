import test_tabs { css, open_blank_tab, open_tab }
import ./playing { heading }

with test_tabs

test "on a phone the board is turned, and a finger traces what's under it" {
  set_time_limit(120s)
  tab = open_blank_tab()
  tab.add_touch_screen()
  tab.resize(390, 844)
  tab.visit("/")
  expect tab.attribute(css(".board"), "viewBox") == "0 0 720 1080"
  tab.tap(css(".board .spot.teddy"))
  tab.tap(css(".board .spot.paint"))
  expect heading(tab) == "At the paint"

  tab.resize(844, 390)
  expect tab.attribute(css(".board"), "viewBox") == "0 0 1080 720"
  tab.tap(css(".board .spot.mud"))
  expect heading(tab) == "At the mud"
}

test "the page fits any screen" {
  set_time_limit(120s)
  tab = open_tab("/?level=puppy&case=999999")
  for (across, down) in [(320, 568), (390, 844), (667, 375), (820, 1180), (1024, 768)] {
    tab.resize(across, down)
    expect not tab.overflows_horizontally(css("html"))
    expect not tab.overflows_horizontally(css(".notebook"))
  }
}

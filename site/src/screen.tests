import test_tabs { BrowserTab, css, open_blank_tab, open_tab, role, wait }
import ./floor_plan { position }
import ./playing { heading }
import ./spots { Spot }

with test_tabs

test "on a phone the board is turned, and a finger traces what's under it" {
  set_time_limit(120s)
  tab = open_blank_tab()
  tab.add_touch_screen()
  tab.resize(390, 844)
  tab.visit("/")
  expect tab.attribute(css(".board"), "viewBox") == "0 0 720 1080"
  tab.tap(css(".board .spot.teddy"))
  tab.tap(css(".board .spot.paint"))
  expect heading(tab) == "At the paint"

  tab.resize(844, 390)
  expect tab.attribute(css(".board"), "viewBox") == "0 0 1080 720"
  tab.tap(css(".board .spot.mud"))
  expect heading(tab) == "At the mud"
}

test "the page fits any screen" {
  set_time_limit(120s)
  tab = open_tab("/?level=puppy&case=999999")
  for (across, down) in [(320, 568), (390, 844), (667, 375), (820, 1180), (1024, 768)] {
    tab.resize(across, down)
    expect not tab.overflows_horizontally(css("html"))
    expect not tab.overflows_horizontally(css(".notebook"))
  }
}

const screens: List<(Int, Int)> = [(390, 800), (320, 568), (667, 375), (820, 1180), (1280, 600)]

fn touch_screen_of(size: (Int, Int), address: Str) -> BrowserTab {
  tab = open_blank_tab()
  tab.add_touch_screen()
  tab.resize(size.0, size.1)
  tab.visit(address)
  tab
}

// The tools are all that can lie over anything else.
fn is_in_view(tab: BrowserTab, target: Str, size: (Int, Int)) -> Bool {
  box = tab.bounding_box(target)
  tab.is_visible(target)
    and box.x >= 0.0
    and box.y >= 0.0
    and box.x + box.width <= F64(size.0)
    and box.y + box.height <= F64(size.1)
    and not box.overlaps(tab.bounding_box(css(".tools")))
}

test "on any screen, the page says what costs bones before the first move" {
  set_time_limit(120s)
  size = screens[each(0..5)]
  tab = touch_screen_of(size, "/?level=menace&case=1")
  expect is_in_view(tab, css("p", text: "Hints and rejected routes cost bones."), size)
}

const board = css(".board")

fn place_of(tab: BrowserTab, spot: Spot) -> Point {
  at = position(spot)
  if tab.attribute(board, "viewBox") == "0 0 720 1080" { Point(height - at.y, at.x) } else { at }
}

fn touch(tab: BrowserTab, spot: Spot, finger: Int = 1) {
  at = place_of(tab, spot)
  tab.finger_down(board, at.x, at.y, finger: finger)
}

fn tap_along(tab: BrowserTab, places: [Spot]) {
  for spot in places {
    touch(tab, spot)
    tab.finger_up()
  }
}

fn shows_the_rejection(tab: BrowserTab, size: (Int, Int)) -> Bool {
  is_in_view(tab, role(:alert), size)
    and is_in_view(tab, css(".entry button"), size)
    and (is_in_view(tab, css(".close-up"), size) or is_in_view(tab, css(".board .clue"), size))
}

test "a phone shows the reason for a rejection, and the way to try again" {
  set_time_limit(120s)
  tab = touch_screen_of((390, 800), "/?level=menace&case=1")
  tap_along(tab, [:flour, :paint, :ball, :tulips, :mud, :slippers, :cake, :bowl, :slippers])
  tap_along(tab, [:laundry, :teddy, :paint, :gnome, :ball, :mud, :cat, :flour, :basket])
  wait(1s)
  expect tab.texts(css("[role=alert] > *, .entry button")) == [
    "It isn't nap time yet",
    "You reached the basket without tracing the track between the bath and the laundry.",
    "No route can be finished after step 11, from the laundry to the teddy.",
    "Try again from the laundry",
  ]
  expect shows_the_rejection(tab, (390, 800))
}

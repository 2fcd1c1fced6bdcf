import test_tabs { css, open_tab, wait }
import ./cases { Case }
import ./clues { Step }
import ./floor_plan { position }
import ./geometry { Point }
import ./playing { choose, heading, prize, puppy_1, store_tracing, traced }
import ./pointing {
  Hand, along, at_pixel, board, click_at, draw, finger_drag, open_for, open_touch_screen, point_at,
  press_and_drag, track_between,
}
import ./spots { Spot }

with test_tabs

test "one stroke along the prints solves a case" {
  set_time_limit(120s)
  tab = open_tab("/")
  press_and_drag(tab, [:doormat])
  for curve in cases.generate(:puppy, 1).curves {
    for share in [0.3, 0.7, 1.0] { point_at(tab, curve.pose_at(curve.length * share).point) }
  }

  point_at(tab, position(:cat))
  tab.pointer_up()
  expect tab.is_visible("11 of 11 stretches traced")
}

test "dragging back unwinds the yarn, and a spot with no track from here is passed over" {
  set_time_limit(120s)
  tab = open_tab("/")
  press_and_drag(tab, [:doormat, :teddy, :paint, :gnome, :mud])
  expect heading(tab) == "At the mud"
  point_at(tab, position(:paint))
  tab.pointer_up()
  point_at(tab, position(:mud))
  expect heading(tab) == "At the paint" and traced(tab) == 2
}

test "letting go finishes a track only past its middle" {
  set_time_limit(120s)
  tab = open_tab("/")
  press_and_drag(tab, [:doormat])
  point_at(tab, along(0, 0.4))
  expect tab.count(css(".lead")) == 1
  tab.pointer_up()
  expect traced(tab) == 0 and tab.count(css(".lead")) == 0

  press_and_drag(tab, [:doormat])
  point_at(tab, along(0, 0.6))
  tab.pointer_up()
  expect heading(tab) == "At the teddy"
}

test "a tap on a track or its far end traces it, and a tap anywhere else says where to go on" {
  set_time_limit(120s)
  tab = open_tab("/")
  click_at(tab, along(0, 0.2))
  click_at(tab, position(:paint))
  expect heading(tab) == "At the paint" and tab.count(css(".flag")) == 0
  click_at(tab, along(7, 0.5))
  expect traced(tab) == 2 and tab.texts(css(".flag")) == ["Go on from here"]
  wait(3s)
  expect tab.count(css(".flag")) == 0
}

test "the yarn in hand starts from here, even against the toes" {
  set_time_limit(120s)
  tab = open_tab("/")
  press_and_drag(tab, [:doormat, :teddy])
  point_at(tab, along(4, 0.8))
  expect (tab.attribute(css(".lead path:first-child"), "d") else "").starts_with("M548.0 530.0")
}

test "a double click on the last spot takes back one step, and a right click traces nothing" {
  set_time_limit(120s)
  tab = open_tab("/")
  for spot in [Spot.teddy, :paint, :mud] { click_at(tab, position(spot)) }
  wait(1s)
  point_at(tab, position(:paint))
  tab.double_click(board)
  expect heading(tab) == "At the paint" and traced(tab) == 2 and not tab.is_visible("Put it back")
  tab.press("ctrl+z")
  expect heading(tab) == "At the teddy" and traced(tab) == 1 and not tab.is_visible("Put it back")
  point_at(tab, position(:paint))
  tab.right_click(board)
  expect heading(tab) == "At the teddy" and traced(tab) == 1
}

// Where two turnings cross.

test "where two turnings cross, a click takes the one on top" {
  set_time_limit(120s)
  tab = open_tab("/?level=puppy&case=5")
  choose(tab, ["flour"])
  click_at(tab, at_pixel(429.0, 279.0))
  expect heading(tab) == "At the cat"
  tab.click("Undo")
  click_at(tab, at_pixel(385.0, 254.0))
  expect heading(tab) == "At the mud"
}

// Points along the track between two spots, from the first until it comes level with `end`.
fn way_to(case: Case, from: Spot, to: Spot, end: Point) -> List<Point> {
  curve = case.curve_of(Step { stretch: track_between(case, from, to), from, to })
  reach = curve.distance_along(end)
  List.filled_by(8, index => curve.pose_at(reach * F64(index) / 8.0).point) + [end]
}

test "a drag that's let go at a crossing stays with its turning, on top or beneath" {
  set_time_limit(120s)
  hand = each(Hand.all)
  (tab, case) = (open_for(hand, "/?level=puppy&case=7"), cases.generate(:puppy, 7))
  crossing = at_pixel(596.0, 302.0)
  choose(tab, ["bath", "teddy"])
  for to in [Spot.mud, Spot.bone] {
    draw(tab, hand, way_to(case, :teddy, to, crossing))
    expect heading(tab) == "At the {to.label}" and traced(tab) == 3
    tab.click("Undo")
  }

  draw(tab, hand, [crossing])
  expect heading(tab) == "At the bone" and traced(tab) == 3
}

// After a rejection.

test "a rejection stays until the yarn is picked up where it stops" {
  set_time_limit(120s)
  tab = open_tab("/")
  press_and_drag(tab, [:doormat, :teddy, :paint, :mud, :cat, :basket, :cat])
  tab.pointer_up()
  click_at(tab, position(:cat))
  expect heading(tab) == "That track came later"
  press_and_drag(tab, [:mud, :tulips])
  expect heading(tab) == "At the tulips" and traced(tab) == 4
}

test "pressing the basket after a short cut doesn't hand the same route in again" {
  set_time_limit(120s)
  tab = open_tab("/?level=menace&case=1")
  press_and_drag(tab, [:doormat, :flour, :basket])
  tab.pointer_up()
  for _ in 0..3 { click_at(tab, position(:basket)) }
  expect prize(tab) == "2 bones to earn"
  click_at(tab, position(:flour))
  expect heading(tab) == "At the flour"
}

test "a finger can pick up the yarn after a rejection, and draw on" {
  set_time_limit(120s)
  tab = open_touch_screen("/")
  store_tracing(tab, puppy_1, [:teddy, :paint, :mud, :cat, :basket])
  finger_drag(tab, [position(:mud), position(:tulips)])
  expect heading(tab) == "At the tulips" and traced(tab) == 4
}

test "a finger can put a tracing back, but going back along the yarn makes no offer" {
  set_time_limit(120s)
  tab = open_touch_screen("/")
  store_tracing(tab, puppy_1, [:teddy, :paint, :mud, :cat, :basket])
  tab.tap("Start over")
  tab.tap("Put it back")
  expect heading(tab) == "That track came later"
  finger_drag(tab, [position(:mud), position(:paint)])
  expect heading(tab) == "At the paint" and not tab.is_visible("Put it back")
}

test "picking up the yarn after a rejection can be put back, at no further cost" {
  set_time_limit(120s)
  tab = open_tab("/")
  choose(tab, ["teddy", "paint", "mud", "cat", "basket"])
  rejection = tab.texts(css("[role=alert] > *"))
  expect rejection[0] == "The first problem is at step 4" and traced(tab) == 3
  click_at(tab, position(:mud))
  expect heading(tab) == "At the mud" and tab.count(css("[role=alert]")) == 0
  tab.click("Put it back")
  expect tab.texts(css("[role=alert] > *")) == rejection
  expect (tab.stored(:local, "casebook") else "").contains(
    `"places":["teddy","paint","mud","cat","basket"],"slips":1,`
  )
  expect prize(tab) == "2 bones to earn"
}

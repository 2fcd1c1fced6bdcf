// Helpers that point at the board, with a mouse or with fingers. Their points are on the floor
// plan, whichever way the board is turned. They do their own sums, and share none with screen.stet.
import test_tabs { BrowserTab, css, open_blank_tab, open_tab }
import ./cases { Case }
import ./floor_plan { height, position, width }
import ./geometry { Point }
import ./spots { Spot }

pub const board = css(".board")

pub fn open_touch_screen(address: Str, size: (Int, Int) = (1280, 800)) -> BrowserTab {
  tab = open_blank_tab()
  tab.add_touch_screen()
  tab.resize(size.0, size.1)
  tab.visit(address)
  tab
}

pub fn scroll_to_top(tab: BrowserTab) { tab.scroll_by(css("body"), 0.0, -2000.0) }

// Turning the board.

pub fn is_turned(tab: BrowserTab) -> Bool { tab.attribute(board, "viewBox") == "0 0 720 1080" }

// Where a point of the floor plan is in the board's view box.
pub fn in_view_box(tab: BrowserTab, point: Point) -> Point {
  if is_turned(tab) { Point(height - point.y, point.x) } else { point }
}

// The point of the floor plan that's at a point of the window.
pub fn on_the_plan(tab: BrowserTab, pixel: Point) -> Point {
  box = tab.bounding_box(board)
  at = (pixel - Point(box.x, box.y)) * (width / max(box.width, box.height))
  if is_turned(tab) { Point(at.y, height - at.x) } else { at }
}

// Places to point at.

// The point of the floor plan that's at a point of a window of 1280 by 800, with a mouse.
pub fn at_pixel(x: F64, y: F64) -> Point { Point(x - 16.0, y - 77.5) * (width / 904.0) }

// A point on one of the first Puppy's tracks, by its share of the way along.
pub fn along(stretch: Int, share: F64) -> Point {
  curve = cases.generate(:puppy, 1).curves[stretch]
  curve.pose_at(curve.length * share).point
}

pub fn track_between(case: Case, one: Spot, other: Spot) -> Int {
  case.mystery.evidence.stretches.find_where(it => it.joins(one, other))
    else panic("no track joins them")
}

// The mouse.

pub fn point_at(tab: BrowserTab, point: Point) {
  at = in_view_box(tab, point)
  tab.point_at(board, at.x, at.y)
}

// Presses the first of these points, and lets go at the last.
pub fn mouse_drag(tab: BrowserTab, points: [Point]) {
  point_at(tab, points[0])
  tab.pointer_down()
  for point in points[1..] { point_at(tab, point) }
  tab.pointer_up()
}

pub fn click_at(tab: BrowserTab, point: Point) { mouse_drag(tab, [point]) }

// This leaves the button down.
pub fn press_and_drag(tab: BrowserTab, places: [Spot]) {
  point_at(tab, position(places[0]))
  tab.pointer_down()
  for spot in places[1..] { point_at(tab, position(spot)) }
}

// Fingers.

pub fn touch(tab: BrowserTab, point: Point, finger: Int = 1) {
  at = in_view_box(tab, point)
  tab.finger_down(board, at.x, at.y, finger: finger)
}

pub fn slide_to(tab: BrowserTab, point: Point, finger: Int = 1) {
  at = in_view_box(tab, point)
  tab.finger_move(board, at.x, at.y, finger: finger)
}

pub fn finger_drag(tab: BrowserTab, points: [Point]) {
  touch(tab, points[0])
  for point in points[1..] { slide_to(tab, point) }
  tab.finger_up()
}

pub fn tap_along(tab: BrowserTab, places: [Spot]) {
  for spot in places { finger_drag(tab, [position(spot)]) }
}

// The fingers come down one after the other, and move apart.
pub fn pinch(tab: BrowserTab, first: Point, second: Point) {
  apart = (second - first).unit() * 30.0
  touch(tab, first)
  touch(tab, second, finger: 2)
  slide_to(tab, second + apart, finger: 2)
  slide_to(tab, first - apart)
  tab.finger_up(finger: 2)
  tab.finger_up()
}

// Either hand.

// A mouse at 1280 by 800, or a finger on an upright phone.
pub type Hand = mouse | finger

pub fn open_for(hand: Hand, address: Str) -> BrowserTab {
  tab = if hand == :mouse {
    open_tab(address)
  } else {
    open_touch_screen(address, size: (390, 800))
  }

  expect is_turned(tab) == (hand == :finger)
  tab
}

pub fn draw(tab: BrowserTab, hand: Hand, points: [Point]) {
  if hand == :mouse { return mouse_drag(tab, points) }
  scroll_to_top(tab)
  finger_drag(tab, points)
}

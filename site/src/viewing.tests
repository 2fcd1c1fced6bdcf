// Helpers that say what a screen shows without scrolling, and that scroll it as a finger would.
import test_tabs { BrowserTab, css }
import ./geometry { Point }

pub const screens: List<(Int, Int)> = [(390, 800), (320, 568), (667, 375), (820, 1180), (1280, 600)]

pub const small_screens: List<(Int, Int)> = [
  (690, 829), (600, 850), (540, 720), (375, 553), (320, 568), (640, 360), (568, 320), (1280, 600),
]

pub fn is_on_screen(tab: BrowserTab, target: Str, size: (Int, Int)) -> Bool {
  box = tab.bounding_box(target)
  box.x >= 0.0
    and box.y >= 0.0
    and box.x + box.width <= F64(size.0)
    and box.y + box.height <= F64(size.1)
}

// The tools are all that can lie over anything else.
pub fn is_in_view(tab: BrowserTab, target: Str, size: (Int, Int)) -> Bool {
  tab.is_visible(target)
    and is_on_screen(tab, target, size)
    and not tab.bounding_box(target).overlaps(tab.bounding_box(css(".tools")))
}

// Slides a finger up or down from a point of the window.
pub fn swipe(tab: BrowserTab, from: Point, down: F64) {
  top = tab.bounding_box(css("html")).y
  tab.finger_down(css("html"), from.x, from.y - top)
  tab.finger_move(css("html"), from.x, from.y - top + down)
  tab.finger_up()
}

// The swipes begin well inside the screen, on the board if that's there, but away from the first
// turning.
pub fn swipes_to(tab: BrowserTab, target: Str, size: (Int, Int)) -> Bool {
  (x, middle) = (F64(size.0) * (if size.0 > size.1 { 0.8 } else { 0.2 }), F64(size.1) / 2.0)
  for _ in 0..12 {
    if is_on_screen(tab, target, size) { return true }
    is_below = tab.bounding_box(target).y > 0.0
    swipe(tab, Point(x, middle + 10.0), if is_below { -middle / 2.0 } else { middle / 2.0 })
  }

  false
}

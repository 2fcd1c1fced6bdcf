import test_tabs { BrowserTab, css, open_tab, role, wait }
import ./casebook { CaseId }
import ./cases
import ./floor_plan { position }
import ./geometry { Bounds, Point }
import ./lanes
import ./playing { heading, store_tracing, traced }
import ./pointing {
  board, in_view_box, on_the_plan, open_touch_screen, press_and_drag, scroll_to_top, slide_to,
  tap_along, touch,
}
import ./spots { Spot }

with test_tabs

test "on a phone the board is turned, and a finger traces what's under it" {
  set_time_limit(120s)
  tab = open_touch_screen("/", size: (390, 844))
  expect tab.attribute(css(".board"), "viewBox") == "0 0 720 1080"
  tab.tap(css(".board .spot.teddy"))
  tab.tap(css(".board .spot.paint"))
  expect heading(tab) == "At the paint"

  tab.resize(844, 390)
  expect tab.attribute(css(".board"), "viewBox") == "0 0 1080 720"
  tab.tap(css(".board .spot.mud"))
  expect heading(tab) == "At the mud"
}

test "the page fits any screen" {
  set_time_limit(120s)
  tab = open_tab("/?level=puppy&case=999999")
  for (across, down) in [(320, 568), (390, 844), (667, 375), (820, 1180), (1024, 768)] {
    tab.resize(across, down)
    expect not tab.overflows_horizontally(css("html"))
    expect not tab.overflows_horizontally(css(".notebook"))
  }
}

const screens: List<(Int, Int)> = [(390, 800), (320, 568), (667, 375), (820, 1180), (1280, 600)]

// The tools are all that can lie over anything else.
fn is_in_view(tab: BrowserTab, target: Str, size: (Int, Int)) -> Bool {
  box = tab.bounding_box(target)
  tab.is_visible(target)
    and box.x >= 0.0
    and box.y >= 0.0
    and box.x + box.width <= F64(size.0)
    and box.y + box.height <= F64(size.1)
    and not box.overlaps(tab.bounding_box(css(".tools")))
}

test "on any screen, the page says what costs bones before the first move" {
  set_time_limit(120s)
  size = screens[each(0..5)]
  tab = open_touch_screen("/?level=menace&case=1", size: size)
  expect is_in_view(tab, css("p", text: "Hints and rejected routes cost bones."), size)
}

fn shows_the_rejection(tab: BrowserTab, size: (Int, Int)) -> Bool {
  is_in_view(tab, role(:alert), size)
    and is_in_view(tab, css(".entry button"), size)
    and (is_in_view(tab, css(".close-up"), size) or is_in_view(tab, css(".board .clue"), size))
}

test "a phone shows the reason for a rejection, and the way to try again" {
  set_time_limit(120s)
  tab = open_touch_screen("/?level=menace&case=1", size: (390, 800))
  tap_along(tab, [:flour, :paint, :ball, :tulips, :mud, :slippers, :cake, :bowl, :slippers])
  tap_along(tab, [:laundry, :teddy, :paint, :gnome, :ball, :mud, :cat, :flour, :basket])
  wait(1s)
  expect tab.texts(css("[role=alert] > *, .entry button")) == [
    "It isn't nap time yet",
    "You reached the basket without tracing the track between the bath and the laundry.",
    "No route can be finished after step 11, from the laundry to the teddy.",
    "Try again from the laundry",
  ]
  expect shows_the_rejection(tab, (390, 800))
}

// In Scamp 68 this gets the longest kind of rejection: a step, a crossing and a wrong turning.
const long_way: List<Spot> = [
  :flour, :cat, :mud, :slippers, :bath, :teddy, :paint, :ball, :teddy, :slippers, :cake, :bowl,
]

fn a_step_from_rejection(size: (Int, Int)) -> BrowserTab {
  tab = open_touch_screen("/?level=scamp&case=68", size: size)
  store_tracing(tab, CaseId { level: :scamp, number: 68 }, long_way)
  tab
}

test "on any screen, a rejection comes into view however it's reached" {
  set_time_limit(120s)
  size = screens[each(0..5)]
  tab = a_step_from_rejection(size)
  for way in ["tap", "key", "put back", "reload"] {
    if way == "key" { tab.press("backspace") }
    if way == "put back" { tab.click("Start over") }
    wait(1s)
    scroll_to_top(tab)
    match way {
      "tap" => tap_along(tab, [:basket])
      "key" => tab.press("1")
      "put back" => tab.press("p")
      else => tab.reload()
    }

    wait(1s)
    expect heading(tab) == "That track came later" and shows_the_rejection(tab, size)
  }
}

fn stays_put(tab: BrowserTab, top: F64) -> Bool {
  wait(2s)
  tab.bounding_box(board).y == top
}

type Ending = lifted | interrupted | pinched | tapped_again

test "nothing moves until the last finger has left" {
  set_time_limit(120s)
  tab = a_step_from_rejection((390, 800))
  top = tab.bounding_box(board).y

  // It lands on the ring round the last spot, which is gone by the time that it's lifted.
  touch(tab, position(:bowl))
  slide_to(tab, position(:basket))
  expect stays_put(tab, top) and heading(tab) == "That track came later"
  match Ending.all[each(0..4)] {
    :lifted => tab.finger_up()
    :interrupted => tab.cancel_touch()
    :pinched => {
      touch(tab, position(:cat), finger: 2)
      slide_to(tab, position(:basket) + Point(100.0, 0.0), finger: 2)
      tab.finger_up()
      expect stays_put(tab, top)
      tab.finger_up(finger: 2)
    }
    :tapped_again => {
      tab.finger_up()
      wait(150ms)
      expect tab.bounding_box(board).y == top
      touch(tab, position(:basket))
      expect stays_put(tab, top)
      tab.finger_up()
    }
  }

  wait(1s)
  expect shows_the_rejection(tab, (390, 800))
}

test "nothing moves under a mouse that's still dragging" {
  set_time_limit(120s)
  tab = a_step_from_rejection((390, 800))
  top = tab.bounding_box(board).y
  press_and_drag(tab, [:bowl, :basket])
  expect stays_put(tab, top) and heading(tab) == "That track came later"
  tab.pointer_up()
  wait(1s)
  expect shows_the_rejection(tab, (390, 800))
}

test "a player can scroll back to a rejected board and stay there, and Try again shows it too" {
  set_time_limit(120s)
  tab = a_step_from_rejection((390, 800))
  top = tab.bounding_box(board).y
  tap_along(tab, [:basket])
  wait(1s)
  scroll_to_top(tab)
  tap_along(tab, [:gnome])
  expect stays_put(tab, top)
  tab.reload()
  wait(1s)
  expect not is_in_view(tab, board, (390, 800))
  tab.tap("Try again from the mud")
  wait(1s)
  expect is_in_view(tab, board, (390, 800)) and tab.bounding_box("Put it back").y < 750.0
}

// The notebook shrinks as the rejection goes, which mustn't pull the scrolled page along with it.
test "the board stays put under a finger that picks up the yarn" {
  set_time_limit(120s)
  tab = a_step_from_rejection(screens[each(0..5)])
  tap_along(tab, [:basket])
  wait(1s)
  touch(tab, position(:paint))
  (top, next) = (tab.bounding_box(board).y, in_view_box(tab, position(:paint)) + Point(0.0, 20.0))
  tab.finger_move(board, next.x, next.y)
  expect stays_put(tab, top) and heading(tab) == "At the paint"
}

test "on a small phone's side, the bones don't cover the button for the next case" {
  set_time_limit(120s)
  tab = open_touch_screen("/", size: (667, 375))
  expect not tab.bounding_box(css(".total")).overlaps(tab.bounding_box("Following case"))
}

test "at any width, nothing in the header lies on anything else" {
  set_time_limit(120s)
  tab = open_touch_screen("/?level=puppy&case=999999", size: (320, 375))
  for down in [375, 900] {
    for across in 320..=760 by 20 {
      tab.resize(across, down)
      boxes = tab.bounding_boxes(css("header :is(h1, p, button, .case-number, .total)"))
      for at, box in boxes { expect not boxes[..at].any(other => other.overlaps(box)) }
    }
  }
}

// Every track of every case runs along one of these lanes, and its edge is 14.5 from their middle.
test "\"Start here\" covers no track, wherever one could run" {
  set_time_limit(120s)
  tab = open_touch_screen("/?level=menace&case=1", size: each((390, 800), (844, 390), (1280, 800)))
  expect tab.texts(css(".flag")) == ["Start here"]
  box = tab.bounding_box(css(".flag"))
  corners = [Point(box.x, box.y), Point(box.x + box.width, box.y + box.height)]
  flag = Bounds(corners.map(it => on_the_plan(tab, it)))
  expect flag.has(position(:doormat), 50.0)
  for lane in lanes.survey() {
    for along in 0..lane.curve.length.to_int_clamped(0, 999) by 2 {
      point = lane.curve.pose_at(F64(along)).point
      nearest =
        Point(point.x.clamp(flag.low.x, flag.high.x), point.y.clamp(flag.low.y, flag.high.y))
      expect point.distance_to(nearest) > 14.5
    }
  }
}

test "on a phone's side, the whole board is in view at once" {
  set_time_limit(120s)
  tab = open_touch_screen("/?level=menace&case={each(1, 999_999)}", size: (844, 390))
  expect tab.bounding_box(board).height > 320.0
  for size in [(844, 390), (844, 320), (667, 375), (740, 360), (932, 430)] {
    tab.resize(size.0, size.1)
    expect is_in_view(tab, board, size)
  }
}

// On none of these is there room for a wider picker to take another row.
test "the header has room for five levels, with the whole board under it" {
  set_time_limit(120s)
  (size, number) = each(((390, 664), 999_999), ((360, 640), 10), ((375, 667), 1000))
  tab = open_touch_screen("/?level=puppy&case={number}", size: size)
  expect is_in_view(tab, board, size)
  for level in ["puppy", "scamp", "rascal", "menace", "outlaw"] {
    expect is_in_view(tab, level, size) and not tab.overflows_horizontally(level)
  }
}

test "a phone shows an Outlaw's header, its whole board and the pencil, all at once" {
  set_time_limit(120s)
  size = each((390, 800), (844, 390))
  tab = open_touch_screen("/?level=outlaw&case=1", size: size)
  parts = ["puppy", "scamp", "rascal", "menace", "outlaw"].list()
    + [css(".case-number"), css(".total"), board, css(".pencil label")]
  for at, part in parts {
    expect is_in_view(tab, part, size)
    expect not parts[..at].any(other => tab.bounding_box(other).overlaps(tab.bounding_box(part)))
  }

  tab.tap(role(:switch, "Pencil"))
  expect tab.count(css(".guesses button")) == 20 and is_in_view(tab, board, size)
  expect is_in_view(tab, css(".pencil label"), size) and not tab.overflows_horizontally(css("html"))
}

test "on a phone, each of a hint's reasons can be read whole, with no scrolling sideways" {
  set_time_limit(120s)
  size = each((390, 800), (844, 390), (320, 568))
  tab = open_touch_screen("/?level=outlaw&case=1", size: size)
  tap_along(tab, [:teddy, :cat, :mud])
  tab.tap("Hint")
  expect tab.count(css(".reason")) == 4 and not tab.overflows_horizontally(css("html"))
  for row in [1, 2, 4, 5] {
    button = ".choices li:nth-child({row}) button"
    reason = css("{button} .reason")
    tab.scroll_by(css("body"), 0.0, tab.bounding_box(reason).y - 100.0)
    expect is_in_view(tab, reason, size) and not tab.overflows_horizontally(css(button))
    (box, whole) = (tab.bounding_box(reason), tab.bounding_box(css(button)))
    expect box.y + box.height <= whole.y + whole.height
    expect not tab.bounding_boxes(css("{button} :is(svg, .way, small)")).any(it => it.overlaps(box))
  }
}

// Slides a finger up or down from a point of the window.
fn swipe(tab: BrowserTab, from: Point, down: F64) {
  top = tab.bounding_box(css("html")).y
  tab.finger_down(css("html"), from.x, from.y - top)
  tab.finger_move(css("html"), from.x, from.y - top + down)
  tab.finger_up()
}

fn is_on_screen(tab: BrowserTab, target: Str, size: (Int, Int)) -> Bool {
  box = tab.bounding_box(target)
  box.x >= 0.0
    and box.y >= 0.0
    and box.x + box.width <= F64(size.0)
    and box.y + box.height <= F64(size.1)
}

// The swipes begin well inside the screen, on the board if that's there, but away from the first
// turning.
fn swipes_to(tab: BrowserTab, target: Str, size: (Int, Int)) -> Bool {
  (x, middle) = (F64(size.0) * (if size.0 > size.1 { 0.8 } else { 0.2 }), F64(size.1) / 2.0)
  for _ in 0..12 {
    if is_on_screen(tab, target, size) { return true }
    is_below = tab.bounding_box(target).y > 0.0
    swipe(tab, Point(x, middle + 10.0), if is_below { -middle / 2.0 } else { middle / 2.0 })
  }

  false
}

const small_screens: List<(Int, Int)> = [
  (690, 829), (600, 850), (540, 720), (375, 553), (320, 568), (640, 360), (568, 320), (1280, 600),
]

test "on a small screen the whole board opens in view, and a finger can reach the notebook" {
  set_time_limit(120s)
  size = each(small_screens)
  tab = open_touch_screen("/", size: size)
  for address in ["/?level=menace&case=1", "/?level=puppy&case=1"] {
    tab.visit(address)
    expect is_in_view(tab, board, size) and not tab.overflows_horizontally(css("html"))
    expect swipes_to(tab, "Hint", size) and swipes_to(tab, css(".choices"), size)
    expect swipes_to(tab, board, size) and heading(tab) == "Start on the doormat"
  }

  touch(tab, position(:doormat))
  for step in cases.generate(:puppy, 1).mystery.real_walk { slide_to(tab, position(step.to)) }

  tab.finger_up()
  expect tab.is_visible("11 of 11 stretches traced")
}

// These lie on both sides of each length at which the layout changes.
const lengths: List<Int> = [320, 360, 468, 500, 501, 550, 639, 640, 641, 700, 701, 850, 1024, 1366]

test "on any touch screen, held either way, the whole board is in view and as large as fits" {
  set_time_limit(120s)
  across = each(lengths)
  tab = open_touch_screen("/?level=puppy&case=999999", size: (across, 800))
  for down in lengths {
    if max(across, down) < 550 { continue }
    tab.resize(across, down)
    expect is_in_view(tab, board, (across, down)) and not tab.overflows_horizontally(css("html"))
    (box, notebook) = (tab.bounding_box(board), tab.bounding_box(css(".notebook")))
    is_beside = notebook.x > box.x + box.width
    right = if is_beside { notebook.x + notebook.width } else { box.x + box.width }
    expect F64(down) - (box.y + box.height) < 4.0 or F64(across) - (right - box.x) <= 32.0
    if across >= 640 and down <= 468 { expect is_beside }
    expect not tab.overflows_horizontally(css(".notebook"))
  }
}

// On the first three there's hardly a pixel to spare under the board.
test "where the board has room to fill the screen's width, it gives none of that up" {
  set_time_limit(120s)
  tab = open_touch_screen("/", size: (390, 800))
  boards: List<(Int, Int, F64)> = [
    (390, 663, 374.0), (640, 481, 624.0), (1192, 630, 816.0), (744, 1040, 728.0),
    (1024, 690, 648.0),
  ]
  for (across, down, wide) in boards {
    tab.resize(across, down)
    expect is_in_view(tab, board, (across, down)) and tab.bounding_box(board).width == wide
  }
}

// The board fills this screen, with only the header and a thin margin round it.
test "a swipe from any part of the board that draws nothing scrolls the page, and traces nothing" {
  set_time_limit(120s)
  tab = open_touch_screen("/?level=menace&case=1", size: (390, 664))
  has_pencil = each(false, true)
  if has_pencil { tab.press("a") }
  for spot in Spot.all {
    if spot is :doormat | :flour and not has_pencil { continue }
    (box, at) = (tab.bounding_box(board), in_view_box(tab, position(spot)))
    from = Point(box.x, box.y) + at * (box.width / height)
    swipe(tab, from, -90.0)
    expect (tab.bounding_box(board).y - (box.y - 90.0)).abs() <= 1.0
    swipe(tab, from - Point(0.0, 90.0), 110.0)
    expect tab.bounding_box(board).y == box.y
  }

  expect tab.stored(:local, "casebook") is none
}

fn middle_of(tab: BrowserTab, target: Str) -> Point {
  box = tab.bounding_box(target)
  Point(box.x + box.width / 2.0, box.y + box.height / 2.0)
}

// Taps a point of the window, whatever is there.
fn tap_at(tab: BrowserTab, point: Point) {
  tab.finger_down(css("html"), point.x, point.y - tab.bounding_box(css("html")).y)
  tab.finger_up()
}

// Taps where Undo is to begin with, a second apart, until the tracing should be empty.
fn expect_to_back_out(tab: BrowserTab, steps: Int) {
  point = middle_of(tab, "Undo")
  for left in reverse 0..steps {
    wait(1s)
    tap_at(tab, point)
    expect traced(tab) == left and not tab.is_visible("Put it back")
    expect middle_of(tab, "Undo").distance_to(point) < 0.1
  }
}

test "on a tablet, each tap where Undo was takes back one step" {
  set_time_limit(120s)
  tab = open_touch_screen("/", size: (1024, 690))
  tap_along(tab, [:teddy, :paint, :mud, :tulips])
  expect_to_back_out(tab, 4)
}

test "ten taps at one point take back ten steps, whether or not a hint is showing" {
  set_time_limit(120s)
  size = each((844, 390), (390, 800), (1280, 800))
  tab = open_touch_screen("/?level=outlaw&case=1", size: size)
  tap_along(tab, [:teddy, :cat, :mud, :slippers, :bowl, :cake, :slippers, :teddy, :mud, :flour])
  if each(false, true) { tab.press("h") }
  expect swipes_to(tab, "Undo", size)
  expect_to_back_out(tab, 10)
}

// Everything that can come and go in the notebook is there to begin with. The page is scrolled as
// far as still shows Undo, so it's left too short for its place if the notebook shrinks.
test "on any screen, however it's scrolled, pressing Undo leaves it where it is" {
  set_time_limit(120s)
  size = each(small_screens + [(390, 800), (820, 1180), (844, 390), (1024, 690), (1280, 800)])
  tab = open_touch_screen("/?level=menace&case=1", size: size)
  store_tracing(tab, CaseId { level: :menace }, [:flour, :paint, :ball, :mud])
  is_by_key = each(false, true)
  tab.press("h")
  tab.click("Go back there")
  tab.press("h")
  if is_by_key { tab.press("a") }
  expect tab.is_visible("Put it back") and tab.count(css(".reason")) > 0
  tab.focus("Undo")
  tab.scroll_by(css("html"), 0.0, tab.bounding_box("Undo").y - 10.0)
  expect is_on_screen(tab, "Undo", size)
  if not is_by_key { return expect_to_back_out(tab, 3) }
  point = middle_of(tab, "Undo")
  for left in reverse 0..3 {
    tab.press("enter")
    expect traced(tab) == left and middle_of(tab, "Undo").distance_to(point) < 0.1
  }
}

import test_tabs { BrowserTab, css, open_tab, role, wait }
import ./casebook { CaseId }
import ./floor_plan { height, position }
import ./geometry { Point }
import ./playing { choose, heading, store_tracing, traced }
import ./pointing {
  board, finger_drag, in_view_box, is_turned, mouse_drag, on_the_plan, open_touch_screen,
  press_and_drag, scroll_to_top, slide_to, tap_along, touch,
}
import ./spots { Spot }
import ./viewing { is_in_view, is_on_screen, screens, small_screens, swipe, swipes_to }

with test_tabs

// A rejection comes into view.

fn shows_the_rejection(tab: BrowserTab, size: (Int, Int)) -> Bool {
  is_in_view(tab, role(:alert), size)
    and is_in_view(tab, css(".entry button"), size)
    and (is_in_view(tab, css(".close-up"), size) or is_in_view(tab, css(".board .clue"), size))
}

test "a phone shows the reason for a rejection, and the way to try again" {
  set_time_limit(120s)
  tab = open_touch_screen("/?level=menace&case=1", size: (390, 800))
  tap_along(tab, [:flour, :paint, :ball, :tulips, :mud, :slippers, :cake, :bowl, :slippers])
  tap_along(tab, [:laundry, :teddy, :paint, :gnome, :ball, :mud, :cat, :flour, :basket])
  wait(1s)
  expect tab.texts(css("[role=alert] > *, .entry button")) == [
    "It isn't nap time yet",
    "You reached the basket without tracing the track between the bath and the laundry.",
    "No route can be finished after step 11, from the laundry to the teddy.",
    "Try again from the laundry",
  ]
  expect shows_the_rejection(tab, (390, 800))
}

// In Scamp 68 this gets the longest kind of rejection: a step, a crossing and a wrong turning.
const long_way: List<Spot> = [
  :flour, :cat, :mud, :slippers, :bath, :teddy, :paint, :ball, :teddy, :slippers, :cake, :bowl,
]

fn a_step_from_rejection(size: (Int, Int)) -> BrowserTab {
  tab = open_touch_screen("/?level=scamp&case=68", size: size)
  store_tracing(tab, CaseId { level: :scamp, number: 68 }, long_way)
  tab
}

test "on any screen, a rejection comes into view however it's reached" {
  set_time_limit(120s)
  size = screens[each(0..5)]
  tab = a_step_from_rejection(size)
  for way in ["tap", "key", "put back", "reload"] {
    if way == "key" { tab.press("backspace") }
    if way == "put back" { tab.click("Start over") }
    wait(1s)
    scroll_to_top(tab)
    match way {
      "tap" => tap_along(tab, [:basket])
      "key" => tab.press("1")
      "put back" => tab.press("p")
      else => tab.reload()
    }

    wait(1s)
    expect heading(tab) == "That track came later" and shows_the_rejection(tab, size)
  }
}

// Nothing moves under a finger.

fn stays_put(tab: BrowserTab, top: F64) -> Bool {
  wait(2s)
  tab.bounding_box(board).y == top
}

type Ending = lifted | interrupted | pinched | tapped_again

test "nothing moves until the last finger has left" {
  set_time_limit(120s)
  tab = a_step_from_rejection((390, 800))
  top = tab.bounding_box(board).y

  // It lands on the ring round the last spot, which is gone by the time that it's lifted.
  touch(tab, position(:bowl))
  slide_to(tab, position(:basket))
  expect stays_put(tab, top) and heading(tab) == "That track came later"
  match Ending.all[each(0..4)] {
    :lifted => tab.finger_up()
    :interrupted => tab.cancel_touch()
    :pinched => {
      touch(tab, position(:cat), finger: 2)
      slide_to(tab, position(:basket) + Point(100.0, 0.0), finger: 2)
      tab.finger_up()
      expect stays_put(tab, top)
      tab.finger_up(finger: 2)
    }
    :tapped_again => {
      tab.finger_up()
      wait(150ms)
      expect tab.bounding_box(board).y == top
      touch(tab, position(:basket))
      expect stays_put(tab, top)
      tab.finger_up()
    }
  }

  wait(1s)
  expect shows_the_rejection(tab, (390, 800))
}

test "nothing moves under a mouse that's still dragging" {
  set_time_limit(120s)
  tab = a_step_from_rejection((390, 800))
  top = tab.bounding_box(board).y
  press_and_drag(tab, [:bowl, :basket])
  expect stays_put(tab, top) and heading(tab) == "That track came later"
  tab.pointer_up()
  wait(1s)
  expect shows_the_rejection(tab, (390, 800))
}

test "a player can scroll back to a rejected board and stay there, and Try again shows it too" {
  set_time_limit(120s)
  tab = a_step_from_rejection((390, 800))
  top = tab.bounding_box(board).y
  tap_along(tab, [:basket])
  wait(1s)
  scroll_to_top(tab)
  tap_along(tab, [:gnome])
  expect stays_put(tab, top)
  tab.reload()
  wait(1s)
  expect not is_in_view(tab, board, (390, 800))
  tab.tap("Try again from the mud")
  wait(1s)
  expect is_in_view(tab, board, (390, 800)) and tab.bounding_box("Put it back").y < 750.0
}

// The notebook shrinks as the rejection goes, which mustn't pull the scrolled page along with it.
test "the board stays put under a finger that picks up the yarn" {
  set_time_limit(120s)
  tab = a_step_from_rejection(screens[each(0..5)])
  tap_along(tab, [:basket])
  wait(1s)
  touch(tab, position(:paint))
  (top, next) = (tab.bounding_box(board).y, in_view_box(tab, position(:paint)) + Point(0.0, 20.0))
  tab.finger_move(board, next.x, next.y)
  expect stays_put(tab, top) and heading(tab) == "At the paint"
}

// A swipe on the board scrolls the page.

fn phone_after(level: Str, places: [Text]) -> BrowserTab {
  tab = open_touch_screen("/?level={level}&case=1")
  choose(tab, places)
  tab.resize(390, 664)
  wait(1s)
  scroll_to_top(tab)
  expect is_turned(tab)
  tab
}

// A level, a tracing of its first case, where the yarn then stops, and a spot to go on to. The last
// four are rejected: for the toes, a stain, an overlap, and a stretch that's left over.
const yarn_ends: List<(Text, List<Text>, Spot, Spot)> = [
  ("puppy", [], :doormat, :teddy),
  ("puppy", ["teddy", "paint"], :paint, :mud),
  ("puppy", ["teddy", "tulips", "mud", "cat", "basket"], :teddy, :paint),
  ("puppy", ["teddy", "bath", "cake", "flour", "mud", "cat", "basket"], :teddy, :paint),
  ("puppy", ["teddy", "paint", "mud", "cat", "basket"], :mud, :tulips),
  ("menace", ["flour", "basket"], :flour, :cat),
]

test "wherever the yarn stops, a finger on a phone draws on from there, and doesn't scroll" {
  set_time_limit(120s)
  (level, places, from, to) = yarn_ends[each(0..6)]
  tab = phone_after(level, places)
  top = tab.bounding_box(board).y
  finger_drag(tab, [position(from), position(to)])
  expect heading(tab) == "At the {to.label}" and tab.bounding_box(board).y == top
}

test "anywhere else on a rejected board, a finger scrolls down to the reason" {
  set_time_limit(120s)
  tab = phone_after("puppy", ["teddy", "paint", "mud", "cat", "basket"])
  finger_drag(tab, [position(:ball), position(:slippers)])
  expect tab.bounding_box(board).y < 0.0 and heading(tab) == "That track came later"
}

// The board fills this screen, with only the header and a thin margin round it.
test "a swipe from any part of the board that draws nothing scrolls the page, and traces nothing" {
  set_time_limit(120s)
  tab = open_touch_screen("/?level=menace&case=1", size: (390, 664))
  has_pencil = each(false, true)
  if has_pencil { tab.press("a") }
  for spot in Spot.all {
    if spot is :doormat | :flour and not has_pencil { continue }
    (box, at) = (tab.bounding_box(board), in_view_box(tab, position(spot)))
    from = Point(box.x, box.y) + at * (box.width / height)
    swipe(tab, from, -90.0)
    expect (tab.bounding_box(board).y - (box.y - 90.0)).abs() <= 1.0
    swipe(tab, from - Point(0.0, 90.0), 110.0)
    expect tab.bounding_box(board).y == box.y
  }

  expect tab.stored(:local, "casebook") is none
}

test "a mouse's drag on the board never scrolls the page" {
  set_time_limit(120s)
  tab = open_tab("/")
  tab.resize(390, 664)
  box = tab.bounding_box(board)
  from = Point(box.x, box.y) + in_view_box(tab, position(:gnome)) * (box.width / height)
  mouse_drag(tab, [position(:gnome), on_the_plan(tab, from - Point(0.0, 90.0))])
  expect tab.bounding_box(board) == box and traced(tab) == 0
}

// Undo stays where it is.

fn middle_of(tab: BrowserTab, target: Str) -> Point {
  box = tab.bounding_box(target)
  Point(box.x + box.width / 2.0, box.y + box.height / 2.0)
}

// Taps a point of the window, whatever is there.
fn tap_at(tab: BrowserTab, point: Point) {
  tab.finger_down(css("html"), point.x, point.y - tab.bounding_box(css("html")).y)
  tab.finger_up()
}

// Taps where Undo is to begin with, a second apart, until the tracing should be empty.
fn expect_to_back_out(tab: BrowserTab, steps: Int) {
  point = middle_of(tab, "Undo")
  for left in reverse 0..steps {
    wait(1s)
    tap_at(tab, point)
    expect traced(tab) == left and not tab.is_visible("Put it back")
    expect middle_of(tab, "Undo").distance_to(point) < 0.1
  }
}

test "on a tablet, each tap where Undo was takes back one step" {
  set_time_limit(120s)
  tab = open_touch_screen("/", size: (1024, 690))
  tap_along(tab, [:teddy, :paint, :mud, :tulips])
  expect_to_back_out(tab, 4)
}

test "ten taps at one point take back ten steps, whether or not a hint is showing" {
  set_time_limit(120s)
  size = each((844, 390), (390, 800), (1280, 800))
  tab = open_touch_screen("/?level=outlaw&case=1", size: size)
  tap_along(tab, [:teddy, :cat, :mud, :slippers, :bowl, :cake, :slippers, :teddy, :mud, :flour])
  if each(false, true) { tab.press("h") }
  expect swipes_to(tab, "Undo", size)
  expect_to_back_out(tab, 10)
}

// Everything that can come and go in the notebook is there to begin with. The page is scrolled as
// far as still shows Undo, so it's left too short for its place if the notebook shrinks.
test "on any screen, however it's scrolled, pressing Undo leaves it where it is" {
  set_time_limit(120s)
  size = each(small_screens + [(390, 800), (820, 1180), (844, 390), (1024, 690), (1280, 800)])
  tab = open_touch_screen("/?level=menace&case=1", size: size)
  store_tracing(tab, CaseId { level: :menace }, [:flour, :paint, :ball, :mud])
  is_by_key = each(false, true)
  tab.press("h")
  tab.click("Go back there")
  tab.press("h")
  if is_by_key { tab.press("a") }
  expect tab.is_visible("Put it back") and tab.count(css(".reason")) > 0
  tab.focus("Undo")
  tab.scroll_by(css("html"), 0.0, tab.bounding_box("Undo").y - 10.0)
  expect is_on_screen(tab, "Undo", size)
  if not is_by_key { return expect_to_back_out(tab, 3) }
  point = middle_of(tab, "Undo")
  for left in reverse 0..3 {
    tab.press("enter")
    expect traced(tab) == left and middle_of(tab, "Undo").distance_to(point) < 0.1
  }
}

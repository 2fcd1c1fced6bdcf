// Tells a tap on the board from a stroke, a swipe or a pinch, and hands each to what acts on it.
import ./flags { Flag }
import ./game
import ./geometry { Point }
import ./pen
import ./pencil
import ./repeats
import ./screen
import ./scrolling
import ./signpost

// A press that moves less than this is a tap.
const tap_slack = 14.0

type Gesture =
  | undecided  // It may be the first finger of a pinch. If it's lifted like this, it was a tap.
  | stroke     // A drag that traces.
  | swipe      // A drag that has nothing to trace.
  | ignored

data Press {
  pointer: Int,
  start: Point,
  pixels_down: F64,  // How far below the top of the board it began.
  flag: Flag?,       // The one that showed then, which may be gone before it's lifted.
  is_repeat: Bool,
  gesture: Gesture = :undecided,
}

var press: Press? = none

pub fn put_down(event: PointerEvent) {
  if @press is some(other) and other.pointer != event.id { return ignore_press() }
  @press = Press {
    pointer: event.id,
    start: screen.point_of(event),
    pixels_down: event.y,
    flag: signpost.flag,
    is_repeat: repeats.is_repeat(event),
  }
}

pub fn move(event: PointerEvent) {
  held = @press else return
  if held.pointer != event.id { return }
  point = screen.point_of(event)
  if held.gesture == :undecided and held.is_drag(point) { start_drag(held.start) }
  if @press?.gesture == :stroke { draw_to(point) }
  if @press?.gesture == :swipe { scrolling.follow_swipe(event, held.pixels_down) }
}

pub fn lift(event: PointerEvent) {
  held = @press else return
  if held.pointer != event.id { return }
  match held.gesture {
    :undecided if game.is_pencil_on => pencil.tap(held.start)
    :undecided => {
      if not held.is_repeat { pen.tap(held.start, held.flag) }
      repeats.note_tap(event)
    }
    :stroke if not game.is_pencil_on => pen.finish_stroke()
    :stroke | :swipe | :ignored => {}
  }

  end_press()
}

pub fn end_press() {
  @press = none
  pen.end_stroke()
}

// The pencil takes no notice of flags.
fn Press.is_drag(self, point: Point) -> Bool {
  @start.distance_to(point) > tap_slack and (game.is_pencil_on or not @stays_on_flag(point))
}

// A finger that slips about on a flag is still tapping it, and not dragging along what's beneath.
fn Press.stays_on_flag(self, point: Point) -> Bool {
  @flag is some(flag) and flag.distance_to(@start) == 0.0 and flag.distance_to(point) <= tap_slack
}

fn start_drag(from: Point) {
  if game.is_pencil_on { return settle(:swipe) }
  match pen.start_stroke(from) {
    :started => {
      settle(:stroke)
      stop_at_the_basket()
    }
    :missed => settle(:swipe)
    :already_judged => settle(:ignored)
  }
}

// A drag draws nothing while the pencil is on, even one that began before the key was pressed.
fn draw_to(point: Point) {
  if game.is_pencil_on { return ignore_press() }
  pen.draw_to(point)
  stop_at_the_basket()
}

// The stroke ends there, so that a slip of the hand can't wipe away the answer.
fn stop_at_the_basket() {
  if game.outcome != :unfinished { end_press() }
}

fn ignore_press() {
  pen.end_stroke()
  settle(:ignored)
}

fn settle(gesture: Gesture) {
  if edit @press is some(press) { press.gesture = gesture }
}

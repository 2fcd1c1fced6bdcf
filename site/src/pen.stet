// The pointer, as it draws a stroke on the board, or an arrow if the pencil is on.
import ./clues { Step }
import ./flags { Flag }
import ./game
import ./geometry { Point }
import ./screen
import ./scrolling
import ./signpost
import ./stroke { Aim, Lead, aim_at }

// A press that moves less than this is a tap.
const tap_slack = 14.0

// The second half of a double tap comes this near to the first, and this soon after it.
const repeat_pixels = 20.0
const repeat_ms = 500.0

// A press may be the first finger of a pinch, so it does nothing until it's lifted or dragged.
// A drag that has nothing to draw is a swipe.
type Gesture = undecided | drawing | swiping | ignored

data Press {
  pointer: Int,
  start: Point,
  pixels_down: F64,  // How far below the top of the board it began.
  flag: Flag?,       // The one that showed then, which may be gone before it's lifted.
  is_repeat: Bool,
  gesture: Gesture = :undecided,
}

var press: Press? = none

// Where in the window a tap ended, when that was, and the tracing that it left.
data Tap { pixel: Point, time: F64, route: List<Step> }

var last_tap: Tap? = none

// The part of a track that's drawn but not yet traced.
pub var lead: Lead? = none

// The turning that a drag has followed last, even if it has since strayed off every track.
var followed: Step? = none

fn pixel_of(event: PointerEvent) -> Point { Point(event.client_x, event.client_y) }

pub fn put_down(event: PointerEvent) {
  if @press is some(other) and other.pointer != event.id { return abandon() }
  @press = Press {
    pointer: event.id,
    start: screen.point_of(event),
    pixels_down: event.y,
    flag: signpost.flag,
    is_repeat: is_repeat(event),
  }
}

fn is_repeat(event: PointerEvent) -> Bool {
  tap = @last_tap else return false
  event.time_stamp - tap.time <= repeat_ms
    and tap.pixel.distance_to(pixel_of(event)) <= repeat_pixels
    and tap.route == game.attempt.route
}

pub fn move(event: PointerEvent) {
  held = @press else return
  if held.pointer != event.id { return }
  point = screen.point_of(event)
  has_strayed = held.start.distance_to(point) > tap_slack

  // A drag draws nothing while the pencil is on, even one that began before the key was pressed.
  if game.is_pencil_on and held.gesture == :drawing { return abandon() }
  if held.gesture == :undecided and has_strayed {
    if game.is_pencil_on {
      settle(:swiping)
    } else if not held.stays_on_flag(point) {
      begin(held.start, none)
    }
  }

  if @press?.gesture == :drawing {
    follow(aim_at(game.case, game.attempt, point, followed: @followed))
  }

  // Above the notebook, the board may leave a finger nowhere else to scroll from.
  if @press?.gesture == :swiping and screen.is_stacked and (event.touch or event.pen) {
    scrolling.slide_by(event.y - held.pixels_down)
  }
}

// A finger that slips about on a flag is still tapping it, and not dragging along what's beneath.
fn Press.stays_on_flag(self, point: Point) -> Bool {
  @flag is some(flag) and flag.distance_to(@start) == 0.0 and flag.distance_to(point) <= tap_slack
}

fn settle(gesture: Gesture) {
  if edit @press is some(press) { press.gesture = gesture }
}

fn abandon() {
  @lead = none
  settle(:ignored)
}

// Acts on the point where a tap or a drag came down. Only a tap takes notice of a flag.
fn begin(point: Point, flag: Flag?) {
  // After a rejection, the yarn can be picked up where it stops.
  if game.objection is not none and stroke.spot_at(point) == clues.end_of(game.standing) {
    game.drop_after(game.standing.size)
  }

  if game.outcome != :unfinished { return settle(:ignored) }
  aim = stroke.aim_of_press(game.case, game.attempt, point, flag)
  if aim is :elsewhere(_) | :nothing {
    signpost.point_out_the_end()
    return settle(:swiping)
  }

  signpost.point_out_the_end.stop()
  settle(:drawing)
  follow(aim)
}

fn follow(aim: Aim) {
  @lead = none
  match aim {
    :onward(spot) => game.go(spot)
    :back => game.undo()
    :along(lead) => {
      @lead = lead
      @followed = lead.step
    }
    :here => @followed = none
    :elsewhere(_) | :nothing => {}
  }

  // The stroke ends at the basket, so that a slip of the hand can't wipe away the answer.
  if game.outcome != :unfinished { drop() }
}

// A track is traced by a tap on it, or by letting go more than halfway along it.
pub fn lift(event: PointerEvent) {
  held = @press else return
  if held.pointer != event.id { return }
  is_tap = held.gesture == :undecided
  if game.is_pencil_on {
    if is_tap and stroke.scuffed_track_at(game.case, held.start) is some(track) { game.mark(track) }
    return drop()
  }

  if is_tap and not held.is_repeat { begin(held.start, held.flag) }
  if @lead is some(lead) and lead.step.from == game.attempt.here() {
    if is_tap or lead.reach > lead.length / 2.0 { game.go(lead.step.to) }
  }

  if is_tap {
    @last_tap = Tap { pixel: pixel_of(event), time: event.time_stamp, route: game.attempt.route }
  }

  drop()
}

pub fn drop() {
  @press = none
  @lead = none
  @followed = none
}

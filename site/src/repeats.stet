// Knows the second half of a double tap, which mustn't take a second step.
import ./clues { Step }
import ./game
import ./geometry { Point }

// It comes this near to the first, and this soon after it.
const repeat_pixels = 20.0
const repeat_ms = 500.0

// Where in the window a tap ended, when that was, and the tracing that it left.
data Tap { pixel: Point, time: F64, route: List<Step> }

var last_tap: Tap? = none

fn pixel_of(event: PointerEvent) -> Point { Point(event.client_x, event.client_y) }

pub fn note_tap(lift: PointerEvent) {
  @last_tap = Tap { pixel: pixel_of(lift), time: lift.time_stamp, route: game.attempt.route }
}

pub fn is_repeat(press: PointerEvent) -> Bool {
  tap = @last_tap else return false
  press.time_stamp - tap.time <= repeat_ms
    and tap.pixel.distance_to(pixel_of(press)) <= repeat_pixels
    and tap.route == game.attempt.route
}

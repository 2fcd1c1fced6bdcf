// The flags that stand on the board, and the part of it that each one covers.
import ./floor_plan { position }
import ./geometry { Bounds, Point, Segment }
import ./spots { Spot }

pub table Sign | words: Str {
  start_here   | "Start here"
  this_way     | "This way"
  look_again   | "Look again"
  go_on        | "Go on from here"
}

// A flag points at its spot, and stays upright on a board that's turned.
pub data Flag { sign: Sign, spot: Spot, is_turned: Bool }

// A box with round corners, and a triangle for a tail. Both are measured from `origin`, which is
// on the floor plan, as the player sees them.
pub data Shape { origin: Point, box: Bounds, rounding: F64, tail: List<Point> }

pub fn Flag.shape(self) -> Shape {
  // This one stays for as long as a player studies the board, so it's tucked into the corner by
  // the front door, where no track can run.
  if @sign == :start_here {
    return Shape {
      origin: Point(44.0, 316.0),
      box: Bounds { low: Point(-27.0, -21.0), high: Point(27.0, 21.0) },
      rounding: 12.0,
      tail: [Point(-6.0, 10.0), Point(20.0, 36.0), Point(17.0, 4.0)].map(it => @as_seen(it)),
    }
  }

  half_width = F64(14 + 4 * @sign.words.size)
  Shape {
    origin: position(@spot),
    box: Bounds { low: Point(-half_width, -80.0), high: Point(half_width, -52.0) },
    rounding: 14.0,
    tail: [Point(-9.0, -54.0), Point(0.0, -43.0), Point(9.0, -54.0)],
  }
}

fn Flag.as_seen(self, offset: Point) -> Point {
  if @is_turned { offset.turned() } else { offset }
}

// How far a point of the floor plan is from the flag, which is 0 if the flag covers it.
pub fn Flag.distance_to(self, point: Point) -> F64 {
  Shape { origin, box, rounding, tail } = @shape()
  at = @as_seen(point - origin)
  core = Point(
    at.x.clamp(box.low.x + rounding, box.high.x - rounding),
    at.y.clamp(box.low.y + rounding, box.high.y - rounding),
  )
  var least = at.distance_to(core) - rounding, is_in_tail = true
  for index, from in tail {
    to = tail[(index + 1) % tail.size]
    least = min(least, Segment { from, to }.distance_to(at))
    if (to - from).cross(at - from) > 0.0 { is_in_tail = false }
  }

  if is_in_tail { 0.0 } else { max(least, 0.0) }
}

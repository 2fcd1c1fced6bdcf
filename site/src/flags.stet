// The flags that stand on the board, and the part of it that each one covers.
import ./floor_plan { position }
import ./geometry { Bounds, Point, Segment }
import ./spots { Spot }

// "Start here" stays for as long as a player studies the board, so it's tucked into the corner by
// the front door, where no track can run.
pub type Stand = by_the_door | over_its_spot

pub table Sign | words: Str        | stand: Stand {
  start_here   | "Start here"      | :by_the_door
  this_way     | "This way"        | :over_its_spot
  look_again   | "Look again"      | :over_its_spot
  go_on        | "Go on from here" | :over_its_spot
}

// A flag points at its spot, and stays upright on a board that's turned.
pub data Flag { sign: Sign, spot: Spot, is_turned: Bool }

// A line of words, and the middle of its baseline.
pub data Line { words: Text, at: Point }

// A box with round corners, a triangle for a tail, and the words. All are measured from `origin`,
// which is on the floor plan, as the player sees them.
pub data Shape { origin: Point, box: Bounds, rounding: F64, tail: List<Point>, lines: List<Line> }

pub fn Flag.shape(self) -> Shape {
  match @sign.stand {
    :by_the_door => @shape_by_the_door()
    :over_its_spot => @shape_over_its_spot()
  }
}

// The corner is narrow, so the words take two lines. The space stays on the first, for anyone who
// reads them as text, and that line is moved over to make up for it.
fn Flag.shape_by_the_door(self) -> Shape {
  (first, some(rest)) = @sign.words.cut(' ') else panic("a sign has several words")
  Shape {
    origin: Point(44.0, 316.0),
    box: Bounds { low: Point(-27.0, -21.0), high: Point(27.0, 21.0) },
    rounding: 12.0,
    tail: [Point(-6.0, 10.0), Point(20.0, 36.0), Point(17.0, 4.0)].map(it => @as_seen(it)),
    lines: [
      Line { words: "{first} ", at: Point(2.0, -3.0) },
      Line { words: rest, at: Point(0.0, 13.0) },
    ],
  }
}

fn Flag.shape_over_its_spot(self) -> Shape {
  half_width = F64(14 + 4 * @sign.words.size)
  Shape {
    origin: position(@spot),
    box: Bounds { low: Point(-half_width, -80.0), high: Point(half_width, -52.0) },
    rounding: 14.0,
    tail: [Point(-9.0, -54.0), Point(0.0, -43.0), Point(9.0, -54.0)],
    lines: [Line { words: @sign.words, at: Point(0.0, -60.0) }],
  }
}

fn Flag.as_seen(self, offset: Point) -> Point {
  if @is_turned { offset.turned() } else { offset }
}

// How far a point of the floor plan is from the flag, which is 0 if the flag covers it.
pub fn Flag.distance_to(self, point: Point) -> F64 {
  Shape { origin, box, rounding, tail, .. } = @shape()
  at = @as_seen(point - origin)
  core = Point(
    at.x.clamp(box.low.x + rounding, box.high.x - rounding),
    at.y.clamp(box.low.y + rounding, box.high.y - rounding),
  )
  var least = at.distance_to(core) - rounding, is_in_tail = true
  for index, from in tail {
    to = tail[(index + 1) % tail.size]
    least = min(least, Segment { from, to }.distance_to(at))
    if (to - from).cross(at - from) > 0.0 { is_in_tail = false }
  }

  if is_in_tail { 0.0 } else { max(least, 0.0) }
}

// Points and straight segments in the plane, with y pointing down.

pub data Point { x: F64 = 0.0, y: F64 = 0.0 }
pub Point is vector

pub fn Point.new(x: F64, y: F64) -> Point { Point { x, y } }
pub fn Point.length(self) -> F64 { @dot(self).sqrt() }
pub fn Point.distance_to(self, other: Point) -> F64 { (other - self).length() }
pub fn Point.dot(self, other: Point) -> F64 { @x * other.x + @y * other.y }
pub fn Point.cross(self, other: Point) -> F64 { @x * other.y - @y * other.x }
pub fn Point.unit(self) -> Point { self / @length() }
pub fn Point.degrees(self) -> F64 { @y.atan2(@x).to_degrees() }

// A quarter turn clockwise.
pub fn Point.turned(self) -> Point { Point(-@y, @x) }

pub data Segment { from: Point, to: Point }

pub fn Segment.direction(self) -> Point { (@to - @from).unit() }
pub fn Segment.at(self, share: F64) -> Point { @from + (@to - @from) * share }

// How far along the segment, from 0 to 1, it comes closest to a point.
pub fn Segment.share_nearest(self, point: Point) -> F64 {
  // Laying out a case spends most of its time here, so this works on plain numbers.
  (across, down) = (@to.x - @from.x, @to.y - @from.y)
  share =
    ((point.x - @from.x) * across + (point.y - @from.y) * down) / (across * across + down * down)
  if share < 0.0 { 0.0 } else if share > 1.0 { 1.0 } else { share }
}

pub fn Segment.distance_to(self, point: Point) -> F64 {
  @at(@share_nearest(point)).distance_to(point)
}

// A segment has its start but not its end, so a chain of them is crossed only once at a joint.
pub fn Segment.crossing(self, other: Segment) -> Point? {
  (mine, theirs, gap) = (@to - @from, other.to - other.from, other.from - @from)
  turn = mine.cross(theirs)
  if turn == 0.0 { return none }
  (my_share, their_share) = (gap.cross(theirs) / turn, gap.cross(mine) / turn)
  if 0.0 <= my_share < 1.0 and 0.0 <= their_share < 1.0 { @at(my_share) } else { none }
}

// The smallest upright rectangle that holds some points.
pub data Bounds { low: Point, high: Point }

pub fn Bounds.new(points: [Point]) -> Bounds {
  var low = points[0], high = points[0]
  for point in points {
    low = Point(min(low.x, point.x), min(low.y, point.y))
    high = Point(max(high.x, point.x), max(high.y, point.y))
  }

  Bounds { low, high }
}

pub fn Bounds.has(self, point: Point, margin: F64) -> Bool {
  @low.x - margin <= point.x <= @high.x + margin and @low.y - margin <= point.y <= @high.y + margin
}

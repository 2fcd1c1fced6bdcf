// Points and straight segments in the plane, with y pointing down.

pub data Point { x: F64 = 0.0, y: F64 = 0.0 }
pub Point is vector

pub fn Point.new(x: F64, y: F64) -> Point { Point { x, y } }
pub fn Point.length(self) -> F64 { @dot(self).sqrt() }
pub fn Point.distance_to(self, other: Point) -> F64 { (other - self).length() }
pub fn Point.dot(self, other: Point) -> F64 { @x * other.x + @y * other.y }
pub fn Point.cross(self, other: Point) -> F64 { @x * other.y - @y * other.x }
pub fn Point.unit(self) -> Point { self / @length() }
pub fn Point.degrees(self) -> F64 { @y.atan2(@x).to_degrees() }

// A quarter turn clockwise.
pub fn Point.turned(self) -> Point { Point(-@y, @x) }

pub data Segment { from: Point, to: Point }

pub fn Segment.direction(self) -> Point { (@to - @from).unit() }
pub fn Segment.at(self, share: F64) -> Point { @from + (@to - @from) * share }

// How far along the segment, from 0 to 1, it comes closest to a point.
pub fn Segment.share_nearest(self, point: Point) -> F64 {
  span = @to - @from
  ((point - @from).dot(span) / span.dot(span)).clamp(0.0, 1.0)
}

pub fn Segment.distance_to(self, point: Point) -> F64 {
  @at(@share_nearest(point)).distance_to(point)
}

// A segment has its start but not its end, so a chain of them is crossed only once at a joint.
pub fn Segment.crossing(self, other: Segment) -> Point? {
  (mine, theirs, gap) = (@to - @from, other.to - other.from, other.from - @from)
  turn = mine.cross(theirs)
  if turn == 0.0 { return none }
  (my_share, their_share) = (gap.cross(theirs) / turn, gap.cross(mine) / turn)
  if 0.0 <= my_share < 1.0 and 0.0 <= their_share < 1.0 { @at(my_share) } else { none }
}

// A smooth line, kept as a chain of short segments.
import ./geometry { Bounds, Point, Segment }

const segment_length = 16.0

pub type Curve {
  pub readonly segments: List<Segment>,
  pub readonly length: F64,
  longest_segment: F64,
  bounds: Bounds,
}

// A place on a curve, and the way that the curve runs there.
pub data Pose { point: Point, heading: Point }

// How a curve strays from the straight line, as shares of that line's length. A bow pushes it all
// to one side, and a wiggle makes an S of it.
pub data Bend { bow: F64 = 0.0, wiggle: F64 = 0.0 }

pub fn Curve.new(from: Point, to: Point, bend: Bend) -> Curve {
  line = Segment { from, to }
  count = (from.distance_to(to) / segment_length).to_int_clamped(1, 1000)
  points = List.filled_by(count + 1, i => bent_point(line, bend, F64(i) / F64(count)))
  segments = List.filled_by(count, i => Segment { from: points[i], to: points[i + 1] })
  longest_segment = segments.map(length_of).max() else 0.0
  Curve { segments, length: segments.sum(length_of), longest_segment, bounds: Bounds(points) }
}

fn bent_point(line: Segment, bend: Bend, share: F64) -> Point {
  swell = 4.0 * share * (1.0 - share)
  sideways = swell * (bend.bow + 2.6 * bend.wiggle * (1.0 - 2.0 * share))
  line.at(share) + (line.to - line.from).turned() * sideways
}

fn length_of(segment: Segment) -> F64 { segment.from.distance_to(segment.to) }

pub fn Curve.reversed(self) -> Curve {
  Curve { ..self, segments: @segments.reversed().map(it => Segment { from: it.to, to: it.from }) }
}

// The pose at a distance along the curve, or at its nearer end if it doesn't reach that far.
pub fn Curve.pose_at(self, distance: F64) -> Pose {
  var left = max(distance, 0.0)
  for segment in @segments {
    length = length_of(segment)
    if left <= length {
      return Pose { point: segment.at(left / length), heading: segment.direction() }
    }

    left -= length
  }

  last = @segments[@segments.size - 1]
  Pose { point: last.to, heading: last.direction() }
}

pub fn Curve.middle(self) -> Point { @pose_at(@length / 2.0).point }

pub fn Curve.distance_to(self, point: Point) -> F64 {
  var least = F64.infinity()
  for segment in @segments { least = min(least, segment.distance_to(point)) }
  least
}

// This gives `distance_to(point) < reach`, but skips the segments that can't have come close yet.
pub fn Curve.passes_within(self, point: Point, reach: F64) -> Bool {
  if not @bounds.has(point, reach) { return false }
  var index = 0
  while index < @segments.size {
    gap = @segments[index].distance_to(point) - reach
    if gap < 0.0 { return true }
    index += 1 + (gap / @longest_segment).to_int_clamped(0, 1000)
  }

  false
}

// How far along the curve it comes closest to a point.
pub fn Curve.distance_along(self, point: Point) -> F64 {
  var least = F64.infinity(), best = 0.0, passed = 0.0
  for segment in @segments {
    if segment.distance_to(point) < least {
      least = segment.distance_to(point)
      best = passed + segment.share_nearest(point) * length_of(segment)
    }

    passed += length_of(segment)
  }

  best
}

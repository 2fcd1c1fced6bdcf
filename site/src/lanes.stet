// The lines that a dog can take from one spot to another, and which of them can be read together.
import ./curve { Bend, Curve }
import ./floor_plan { position, spot_radius, track_width }
import ./geometry { Point, Segment }
import ./spots { Spot }

const longest_lane = 660.0

// Two tracks that don't cross keep their middles this far apart.
const track_gap = track_width + 3.0

// This is the sine of the shallowest angle at which it's still plain which track is on top.
const least_crossing_sine = 0.62

// Within this distance of their crossing, two tracks may touch.
const crossing_radius = 46.0

// A track keeps this far from any spot but its own two, and a crossing from every spot.
const spot_clearance = spot_radius + track_width

// Two tracks from one spot look like a single knot if they cross any nearer to it than this.
const tangle_radius = 115.0

const bends: List<Bend> = [
  Bend { wiggle: 0.045 },
  Bend { bow: 0.16, wiggle: -0.02 },
  Bend { bow: -0.16, wiggle: 0.02 },
  Bend { bow: 0.32, wiggle: 0.03 },
  Bend { wiggle: 0.13 },
  Bend { wiggle: -0.13 },
  Bend { bow: -0.32, wiggle: -0.03 },
]

pub data Lane { from: Spot, to: Spot, curve: Curve }

pub fn Lane.reversed(self) -> Lane { Lane { from: @to, to: @from, curve: @curve.reversed() } }

// Every lane that has room, each in just one of its two directions.
pub fn survey() -> List<Lane> {
  var lanes = List<Lane>()
  for index, from in Spot.all {
    for to in Spot.all[index + 1..] {
      if position(from).distance_to(position(to)) > longest_lane { continue }
      for bend in bends {
        lane = Lane { from, to, curve: Curve(position(from), position(to), bend) }
        if has_room(lane) { lanes.push(lane) }
      }
    }
  }

  lanes
}

fn has_room(lane: Lane) -> Bool {
  others = Spot.all.filter(spot => spot != lane.from and spot != lane.to)
  if others.any(spot => lane.curve.passes_within(position(spot), spot_clearance)) { return false }
  (floor_plan.walls + floor_plan.obstacles).all(wall => {
    lane.curve.segments.all(segment => wall.distance_to(segment.to) > track_width * 0.8)
  })
}

// In a muddle, two tracks touch without a single clean crossing, so they're never used together.
pub type Meeting = apart | crossing(Point) | muddle

pub fn meeting(one: Lane, other: Lane) -> Meeting {
  (mine, theirs) = (segments_near(one, other), segments_near(other, one))
  if mine.is_empty() and theirs.is_empty() { return :apart }
  point = steep_crossing(mine, theirs) else return :muddle
  is_brief = (mine + theirs).all(segment => segment.to.distance_to(point) < crossing_radius)
  is_in_the_open = Spot.all.all(spot => position(spot).distance_to(point) > spot_clearance)
  is_tangle = [one.from, one.to].any(spot => {
    (spot == other.from or spot == other.to) and position(spot).distance_to(point) < tangle_radius
  })

  if is_brief and is_in_the_open and not is_tangle { :crossing(point) } else { :muddle }
}

// The parts of a lane that touch another, leaving out what's hidden under its own spots.
fn segments_near(lane: Lane, other: Lane) -> List<Segment> {
  lane.curve.segments.filter(
    it => other.curve.passes_within(it.to, track_gap) and not is_under_spot(lane, it.to)
  )
}

fn steep_crossing(mine: [Segment], theirs: [Segment]) -> Point? {
  for one in mine {
    for other in theirs {
      point = one.crossing(other) else continue
      if one.direction().cross(other.direction()).abs() >= least_crossing_sine { return point }
    }
  }

  none
}

fn is_under_spot(lane: Lane, point: Point) -> Bool {
  min(position(lane.from).distance_to(point), position(lane.to).distance_to(point)) < spot_radius
}

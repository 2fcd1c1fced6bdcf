// The lines that a dog can take from one spot to another, and which of them can be read together.
import ./curve { Bend, Curve }
import ./floor_plan { position, spot_radius, track_width }
import ./geometry { Point }
import ./spots { Spot }

const longest_lane = 540.0

// Two tracks that don't cross keep their middles this far apart.
const track_gap = track_width + 3.0

// This is the sine of the shallowest angle at which it's still plain which track is on top.
const least_crossing_sine = 0.7

// Within this distance of their crossing, two tracks may touch.
pub const crossing_radius = 46.0

const bends: List<Bend> = [
  Bend { wiggle: 0.045 },
  Bend { bow: 0.16, wiggle: -0.02 },
  Bend { bow: -0.16, wiggle: 0.02 },
  Bend { bow: 0.32, wiggle: 0.03 },
  Bend { bow: -0.32, wiggle: -0.03 },
]

pub data Lane { from: Spot, to: Spot, curve: Curve }

pub fn Lane.reversed(self) -> Lane { Lane { from: @to, to: @from, curve: @curve.reversed() } }

// Every lane that has room, each in just one of its two directions.
pub fn survey() -> List<Lane> {
  var lanes = List<Lane>()
  for index, from in Spot.all {
    for to in Spot.all[index + 1..] {
      if position(from).distance_to(position(to)) > longest_lane { continue }
      for bend in bends {
        lane = Lane { from, to, curve: Curve(position(from), position(to), bend) }
        if has_room(lane) { lanes.push(lane) }
      }
    }
  }

  lanes
}

fn has_room(lane: Lane) -> Bool {
  clears_spots = Spot.all.all(spot => {
    spot == lane.from
      or spot == lane.to
      or lane.curve.distance_to(position(spot)) > spot_radius + track_width
  })

  clears_spots and (floor_plan.walls + floor_plan.obstacles).all(wall => {
    lane.curve.segments.all(segment => wall.distance_to(segment.to) > track_width * 0.8)
  })
}

// In a muddle, two tracks touch without a single clean crossing, so they're never used together.
pub type Meeting = apart | crossing(Point) | muddle

pub fn meeting(one: Lane, other: Lane) -> Meeting {
  var crossing: Point? = none
  for mine in one.curve.segments {
    if is_under_spot(one, mine.to) and is_under_spot(one, mine.from) { continue }
    for theirs in other.curve.segments {
      point = mine.crossing(theirs) else continue
      if mine.direction().cross(theirs.direction()).abs() < least_crossing_sine { return :muddle }
      crossing = point
    }
  }

  if grazes(one, other, crossing) or grazes(other, one, crossing) { return :muddle }
  if crossing is some(point) { :crossing(point) } else { :apart }
}

// Whether a lane comes too close to another, away from their crossing.
fn grazes(lane: Lane, other: Lane, crossing: Point?) -> Bool {
  lane.curve.segments.any(segment => {
    point = segment.to
    is_excused = is_under_spot(lane, point)
      or (crossing is some(middle) and middle.distance_to(point) < crossing_radius)
    not is_excused and other.curve.distance_to(point) < track_gap
  })
}

fn is_under_spot(lane: Lane, point: Point) -> Bool {
  min(position(lane.from).distance_to(point), position(lane.to).distance_to(point)) < spot_radius
}

// Where everything stands, in the units of the drawing.
import ./geometry { Point, Segment }
import ./spots { Spot }

pub const width = 1080.0
pub const height = 720.0

// Tracks end at this distance from the middle of a spot.
pub const spot_radius = 38.0

// A spill is drawn a little wider than that, and reaches this far.
pub const spot_edge = spot_radius + 4.0

pub const track_width = 28.0

// A track paints the floor again this far from its middle, and hides the earlier tracks there.
pub const track_paint = track_width / 2.0 + 4.0

pub table position(spot: Spot) -> Point {
  :doormat  => Point(84.0, 392.0)
  :basket   => Point(548.0, 104.0)
  :cake     => Point(118.0, 138.0)
  :bath     => Point(124.0, 604.0)
  :flour    => Point(344.0, 122.0)
  :mud      => Point(768.0, 268.0)
  :paint    => Point(770.0, 560.0)
  :bowl     => Point(250.0, 290.0)
  :slippers => Point(322.0, 462.0)
  :cat      => Point(492.0, 318.0)
  :teddy    => Point(548.0, 530.0)
  :laundry  => Point(384.0, 634.0)
  :bone     => Point(836.0, 84.0)
  :ball     => Point(912.0, 400.0)
  :gnome    => Point(984.0, 612.0)
  :tulips   => Point(1000.0, 206.0)
}

fn wall(from_x: F64, from_y: F64, to_x: F64, to_y: F64) -> Segment {
  Segment { from: Point(from_x, from_y), to: Point(to_x, to_y) }
}

pub const walls: List<Segment> = [
  // The outside of the house, with the garden doors wide open.
  wall(18.0, 18.0, 650.0, 18.0),
  wall(18.0, 18.0, 18.0, 702.0),
  wall(18.0, 702.0, 650.0, 702.0),
  wall(650.0, 18.0, 650.0, 130.0),
  wall(650.0, 626.0, 650.0, 702.0),
  // The kitchen.
  wall(18.0, 296.0, 84.0, 296.0),
  wall(446.0, 18.0, 446.0, 84.0),
  // The bathroom.
  wall(18.0, 486.0, 104.0, 486.0),
  wall(262.0, 662.0, 262.0, 702.0),
]

// What else a dog has to go round: the kitchen counter, and the yard's fence.
pub const obstacles: List<Segment> = [
  wall(18.0, 52.0, 446.0, 52.0),
  wall(650.0, 10.0, 1070.0, 10.0),
  wall(1070.0, 10.0, 1070.0, 710.0),
  wall(650.0, 710.0, 1070.0, 710.0),
]

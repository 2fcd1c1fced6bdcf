// Where on its track an arrow is drawn.
import ./arrows { Ends }
import ./cases { Case }
import ./curve { Curve, Pose }
import ./floor_plan { position, spot_edge, spot_radius, track_paint }
import ./gait { footfalls }
import ./geometry { Point }
import ./stroke

// The corners of an arrow that points right.
pub const outline: List<Point> = [
  Point(22.0, 0.0), Point(2.0, 13.0), Point(2.0, 5.0), Point(-22.0, 5.0),
  Point(-22.0, -5.0), Point(2.0, -5.0), Point(2.0, -13.0),
]

// An arrow needs room for the line round it, and more than ample room is no better.
const least_room = 1.5
const ample_room = 8.0

const print_reach = 11.0

// `pose` heads for the second of the track's spots, and `scale` is under 1 on a crowded track.
pub data ArrowPlace { pose: Pose, scale: F64 }

pub fn place_for(case: Case, track: Ends) -> ArrowPlace {
  stretch = case.mystery.evidence.stretches.find_where(it => it.joins(track.first, track.second))
    else panic("an arrow is on one of the case's tracks")
  place_on(case.curves[stretch], track, case.curves[..stretch], case.curves[stretch + 1..])
}

// This goes only by what the picture shows, so it's the same whichever way the track was walked.
fn place_on(walked: Curve, track: Ends, earlier: [Curve], later: [Curve]) -> ArrowPlace {
  is_from_first = walked.segments[0].from.distance_to(position(track.first)) < spot_radius
  curve = if is_from_first { walked } else { walked.reversed() }
  clear_prints = footfalls(curve).map(it => it.point).filter(print => {
    later.all(it => not it.passes_within(print, track_paint + print_reach))
  })

  var best = ArrowPlace { pose: curve.pose_at(curve.length / 2.0), scale: 1.0 }
  others = earlier + later
  for scale in [1.0, 0.85, 0.7, 0.6] {
    best = best_at(scale, curve, others, clear_prints)
    if room_round(best, others) >= least_room and prints_left(best, clear_prints) > 0 { break }
  }

  best
}

// A spot holds no clue, so an arrow that's short of room may reach onto its rim. But its middle
// stays off the spot, where a tap on it would do nothing.
fn best_at(scale: F64, curve: Curve, others: [Curve], clear_prints: [Point]) -> ArrowPlace {
  count = (curve.length / 2.0).to_int_clamped(1, 1000)
  distances = List.filled_by(count, index => F64(index) * 2.0).filter(distance => {
    stroke.spot_at(curve.pose_at(distance).point, reach: spot_edge) is none
  })

  best = distances.max_by(distance => {
    place = ArrowPlace { pose: curve.pose_at(distance), scale }
    (room, left) = (room_round(place, others), prints_left(place, clear_prints))
    from_end = min(distance, curve.length - distance)
    comfort = min(room, from_end - spot_radius - outline[0].x * scale)
    (left > 0, min(room, least_room), min(left, 2), comfort, from_end)
  }) else panic("some of every track is in the open")

  ArrowPlace { pose: curve.pose_at(best), scale }
}

// How many prints would still show the stain, whichever way the arrow pointed.
fn prints_left(place: ArrowPlace, prints: [Point]) -> Int {
  prints.count(it => it.distance_to(place.pose.point) > outline[0].x * place.scale + print_reach)
}

// How far an arrow would be from the nearest other track, whichever way it pointed. The strip of
// floor beside a track counts as part of it, since that shows which is on top at a crossing.
fn room_round(place: ArrowPlace, others: [Curve]) -> F64 {
  Pose { point: middle, heading } = place.pose
  near = others.filter(it => it.passes_within(middle, 50.0))
  var room = ample_room
  for corner in outline {
    for way in [heading, -heading] {
      point = middle + (way * corner.x + way.turned() * corner.y) * place.scale
      for other in near { room = min(room, other.distance_to(point) - track_paint) }
    }
  }

  room
}

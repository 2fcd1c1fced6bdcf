// Where a dog's paws come down along a track.
import ./curve { Curve, Pose }
import ./floor_plan { spot_radius }

const stride = 26.0

// The prints as far as `reach` along the curve, left paw and right in turn.
pub fn footfalls(curve: Curve, reach: F64 = F64.infinity()) -> List<Pose> {
  margin = spot_radius + 10.0
  span = curve.length - 2.0 * margin
  gaps = (span / stride).to_int_clamped(1, 100)

  // If the dog always led with the same paw, that would tell which way it went along a scuff.
  first_side = if gaps % 2 == 0 and not runs_in_reading_order(curve) { -3.2 } else { 3.2 }
  var footfalls = List<Pose>()
  for index in 0..=gaps {
    distance = margin + span * F64(index) / F64(gaps)
    if distance > reach { break }
    pose = curve.pose_at(distance)
    side = if index % 2 == 0 { first_side } else { -first_side }
    footfalls.push(Pose { ..pose, point: pose.point + pose.heading.turned() * side })
  }

  footfalls
}

// This is true of just one of a curve's two directions.
fn runs_in_reading_order(curve: Curve) -> Bool {
  (from, to) = (curve.segments[0].from, curve.segments[curve.segments.size - 1].to)
  from.y < to.y or (from.y == to.y and from.x < to.x)
}

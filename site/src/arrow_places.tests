import ./cases { Number }
import ./levels { Level }
import ./spots { Spot }
import ./stroke

// Points round an arrow, about a unit apart.
fn rim_of(place: ArrowPlace, way: F64) -> List<Point> {
  heading = place.pose.heading * way * place.scale
  corners = outline.map(it => place.pose.point + heading * it.x + heading.turned() * it.y)
  var rim = List<Point>()
  for index, from in corners {
    to = corners[(index + 1) % corners.size]
    for step in 0..20 { rim.push(from + (to - from) * (F64(step) / 20.0)) }
  }

  rim
}

// A track's edge is 14.5 from its middle, and a later one paints the floor up to 18. A print is 9
// long each way.
fn expect_room_for_arrows(case: Case) {
  for index, stretch in case.mystery.evidence.stretches {
    if not stretch.is_scuffed { continue }
    place = place_for(case, arrows.ends_of(stretch))
    rim = rim_of(place, 1.0) + rim_of(place, -1.0)
    expect case.curves[index].distance_to(place.pose.point) < 0.1
    expect stroke.scuffed_track_at(case, place.pose.point) == arrows.ends_of(stretch)
    for other, curve in case.curves {
      expect other == index or rim.all(point => not curve.passes_within(point, 14.5))
    }

    expect Spot.all.all(spot => rim.all(point => position(spot).distance_to(point) > 20.0))
    expect footfalls(case.curves[index]).any(print => {
      rim.all(point => point.distance_to(print.point) > 10.5)
        and case.curves[index + 1..].all(later => not later.passes_within(print.point, 29.0))
    })
  }
}

// The last six numbers have some of the most crowded tracks of the first 2,000.
test "an arrow can be tapped, touches no other track, and leaves a print of its own track clear" {
  set_time_limit(5m)
  number: Number = each(List.filled_by(60, index => index + 1) + [125, 184, 216, 292, 877, 1499])
  expect_room_for_arrows(cases.generate(each(Level.menace, Level.outlaw), number))
}

test "where an arrow is drawn doesn't say which way its track was walked" {
  set_time_limit(120s)
  case = cases.generate(:outlaw, each(1, 46, 216))
  for index, stretch in case.mystery.evidence.stretches {
    if not stretch.is_scuffed { continue }
    track = arrows.ends_of(stretch)
    (earlier, later) = (case.curves[..index], case.curves[index + 1..])
    for curve in [case.curves[index], case.curves[index].reversed()] {
      expect place_on(curve, track, earlier, later) == place_for(case, track)
    }
  }
}

import ./cases { Number }
import ./lanes
import ./levels { Level }

test "where the prints fall doesn't say which way a scuffed track was walked" {
  for lane in lanes.survey() {
    (there, back) = (footfalls(lane.curve), footfalls(lane.curve.reversed()).reversed())
    expect there.size == back.size
    for index, pose in there { expect pose.point.distance_to(back[index].point) < 1.0 }
  }
}

// A print reaches 11 from its middle, and a later track paints the floor up to 18 from its own.
test "later tracks never hide all of a track's prints" (level: Level, number: Number) {
  set_time_limit(5m)
  curves = cases.generate(level, number).curves
  for index, curve in curves {
    expect footfalls(curve)
      .any(print => curves[index + 1..].all(later => not later.passes_within(print.point, 29.0)))
  }
}

fn line(from: Spot, to: Spot, bow: F64 = 0.0) -> Lane {
  Lane { from, to, curve: Curve(position(from), position(to), Bend { bow }) }
}

test "two lanes cross where their lines do" {
  :crossing(point) = meeting(line(:cat, :paint), line(:teddy, :mud)) else panic("they don't cross")
  expect point.distance_to(Point(626.1, 434.7)) < 5.0
}

test "lanes that leave a spot in different directions are apart" {
  expect meeting(line(:cat, :mud), line(:cat, :teddy)) == :apart
}

test "lanes that run side by side, or cross twice, are a muddle" {
  expect meeting(line(:cat, :mud), line(:cat, :tulips)) == :muddle
  expect meeting(line(:bowl, :mud, bow: 0.3), line(:slippers, :paint, bow: -0.5)) == :muddle
}

test "no lane goes through a wall" {
  for lane in survey() {
    for wall in floor_plan.walls + floor_plan.obstacles {
      expect lane.curve.segments.all(segment => wall.crossing(segment) is none)
    }
  }
}

test "every spot can be reached from at least three others" {
  lanes = survey()
  for spot in Spot.all {
    neighbors = Spot.all.count(other => {
      lanes.any(it => (it.from, it.to) == (spot, other) or (it.to, it.from) == (spot, other))
    })

    expect neighbors >= 3
  }
}

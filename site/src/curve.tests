const straight = Curve(Point(0.0, 0.0), Point(160.0, 0.0), Bend {})
const bowed = Curve(Point(0.0, 0.0), Point(160.0, 0.0), Bend { bow: 0.25 })

fn is_near(point: Point, x: F64, y: F64) -> Bool { point.distance_to(Point(x, y)) < 0.001 }

test "a pose is found by its distance, and stays on the curve" {
  expect is_near(straight.pose_at(50.0).point, 50.0, 0.0)
  expect is_near(straight.pose_at(-5.0).point, 0.0, 0.0)
  expect is_near(straight.pose_at(999.0).point, 160.0, 0.0)
  expect is_near(straight.reversed().pose_at(50.0).point, 110.0, 0.0)
  expect is_near(straight.reversed().pose_at(50.0).heading, -1.0, 0.0)
}

test "a bow moves the middle aside by its share of the length" {
  expect is_near(bowed.middle(), 80.0, 40.0)
}

test "a point is measured against the nearest part of the curve" {
  expect straight.distance_to(Point(70.0, 30.0)).is_near(30.0, 0.001)
  expect straight.distance_along(Point(70.0, 30.0)).is_near(70.0, 0.001)
}

test "the quick test of nearness agrees with the slow one" (x: u8, y: u8, reach: u8) {
  point = Point(F64(x) - 40.0, F64(y) - 100.0)
  expect bowed.passes_within(point, F64(reach)) == (bowed.distance_to(point) < F64(reach))
}

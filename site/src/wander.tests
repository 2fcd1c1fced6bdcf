import random
import ./floor_plan { position }

fn some_walk(seed: Int, leg_count: Int) -> List<Leg> {
  var wanderer = Wanderer(), rng = random.new(seed)
  loop {
    if wanderer.wander(edit rng, leg_count) is some(legs) { return legs }
  }
}

test "a walk is one line from the doormat to the basket, by the cake and the bath" {
  legs = some_walk(each(0..4), 20)
  expect legs.size == 20 and legs[0].lane.from == :doormat and legs[19].lane.to == :basket
  for spot in [Spot.cake, Spot.bath, Spot.basket] {
    expect legs.count(it => it.lane.to == spot) == 1
  }

  for index, leg in legs {
    expect index == 0 or leg.lane.from == legs[index - 1].lane.to
    expect leg.lane.curve.pose_at(0.0).point.distance_to(position(leg.lane.from)) < 0.01
  }
}

// This looks at the curves alone, a unit at a time, so it shares no mistake with `lanes.meeting`.
test "tracks touch only at their spots and at the crossings that are recorded" {
  legs = some_walk(each(0..4), 24)
  for index, leg in legs {
    for under, earlier in legs[..index] {
      touches = points_in_the_open(leg.lane).filter(it => earlier.lane.curve.distance_to(it) < 24.0)
      if leg.treads.first_where(it => it.under == under) is some(tread) {
        expect touches.any(it => it.distance_to(tread.point) < 2.0)
        expect touches.all(it => it.distance_to(tread.point) < 46.0)
      } else {
        expect touches.is_empty()
      }
    }
  }
}

fn points_in_the_open(lane: Lane) -> List<Point> {
  List
    .filled_by(lane.curve.length.to_int_clamped(0, 999), at => lane.curve.pose_at(F64(at)).point)
    .filter(point => Spot.all.all(spot => position(spot).distance_to(point) > 44.0))
}

import ./cases
import ./levels { Level }
import ./samples { tracings_along }

// Points all along a turning between its two spots, at some distance to one side of its middle.
fn line_along(case: Case, step: Step, side: F64) -> List<Point> {
  curve = case.curve_of(step)
  poses =
    List.filled_by((curve.length / 6.0).to_int_clamped(0, 999), at => curve.pose_at(F64(at) * 6.0))
  poses.map(it => it.point + it.heading.turned() * side).filter(it => spot_at(it) is none)
}

fn step_of(aim: Aim) -> Step? {
  if aim is :along(lead) { lead.step } else { none }
}

// Tracks are painted in order. Each is 14 wide on either side, and clears the floor up to 18.
test "a tap on any part of a turning that no other turning hides takes that one" {
  set_time_limit(5m)
  case = cases.generate(each(Level.puppy, Level.scamp, Level.menace), each(1..=12))
  for attempt in tracings_along(case.mystery, case.mystery.real_walk) {
    turnings = attempt.open_steps()
    for step in turnings {
      later = turnings.filter(it => it.stretch > step.stretch).map(it => case.curves[it.stretch])
      for side in [-13.0, 0.0, 13.0] {
        for point in line_along(case, step, side) {
          is_hidden = later.any(it => it.passes_within(point, 18.0))
          expect (step_of(aim_at(case, attempt, point)) == step) == not is_hidden
        }
      }
    }
  }
}

// It keeps to the track as it leaves the spot, and may then run along its very edge.
test "a drag along any turning stays with it all the way" {
  set_time_limit(5m)
  case = cases.generate(each(Level.puppy, Level.scamp, Level.menace), each(1..=12))
  for attempt in tracings_along(case.mystery, case.mystery.real_walk) {
    for step in attempt.open_steps() {
      for side in [-16.0, -8.0, 0.0, 8.0, 16.0] {
        var followed: Step? = none
        for point in line_along(case, step, side / 2.0)[..1].list() + line_along(case, step, side) {
          followed = step_of(aim_at(case, attempt, point, followed: followed))
          expect followed == step
        }
      }
    }
  }
}

// A fingertip is wider than a flag, so it often lands just beside one.
test "a tap on or beside a flag takes no turning but the hinted one, or one that shows close by" {
  set_time_limit(5m)
  (case, is_turned) = (cases.generate(:menace, each(1..=4)), each(false, true))
  for count, attempt in tracings_along(case.mystery, case.mystery.real_walk) {
    hinted = case.mystery.real_walk[count].to
    flag = Flag { sign: :this_way, spot: hinted, is_turned }
    for across in -60..=60 by 6 {
      for up in 38..=94 by 4 {
        seen = Point(F64(across), -F64(up))
        point = position(hinted) + (if is_turned { -seen.turned() } else { seen })
        aim = aim_of_tap(case, attempt, point, flag)
        if -32 <= across <= 32 and 52 < up < 80 { expect aim == :onward(hinted) }
        :along(lead) = aim else continue
        middle = case.curve_of(lead.step).pose_at(lead.reach).point
        nearest = middle + (point - middle).unit() * min(middle.distance_to(point), 14.0)
        expect flag.distance_to(nearest) > 0.0
      }
    }
  }
}

import ./cases
import ./levels { Level }

// The tracing at each step of the real walk.
fn tracings_of(case: Case) -> List<Attempt> {
  places = case.mystery.real_walk.map(step => step.to)
  List.filled_by(places.size, count => Attempt.through(case.mystery, places[..count]))
}

// Points all along a turning between its two spots, at some distance to one side of its middle.
fn line_along(case: Case, step: Step, side: F64) -> List<Point> {
  curve = case.curve_of(step)
  poses =
    List.filled_by((curve.length / 6.0).to_int_clamped(0, 999), at => curve.pose_at(F64(at) * 6.0))
  poses.map(it => it.point + it.heading.turned() * side).filter(it => spot_at(it) is none)
}

fn step_of(aim: Aim) -> Step? {
  if aim is :along(lead) { lead.step } else { none }
}

// Tracks are painted in order. Each is 14 wide on either side, and clears the floor up to 18.
test "a tap on any part of a turning that no other turning hides takes that one" {
  set_time_limit(5m)
  case = cases.generate(each(Level.puppy, Level.scamp, Level.menace), each(1..=12))
  for attempt in tracings_of(case) {
    turnings = attempt.open_steps()
    for step in turnings {
      later = turnings.filter(it => it.stretch > step.stretch).map(it => case.curves[it.stretch])
      for side in [-13.0, 0.0, 13.0] {
        for point in line_along(case, step, side) {
          is_hidden = later.any(it => it.passes_within(point, 18.0))
          expect (step_of(aim_at(case, attempt, point)) == step) == not is_hidden
        }
      }
    }
  }
}

// It keeps to the track as it leaves the spot, and may then run along its very edge.
test "a drag along any turning stays with it all the way" {
  set_time_limit(5m)
  case = cases.generate(each(Level.puppy, Level.scamp, Level.menace), each(1..=12))
  for attempt in tracings_of(case) {
    for step in attempt.open_steps() {
      for side in [-16.0, -8.0, 0.0, 8.0, 16.0] {
        var followed: Step? = none
        for point in line_along(case, step, side / 2.0)[..1].list() + line_along(case, step, side) {
          followed = step_of(aim_at(case, attempt, point, followed: followed))
          expect followed == step
        }
      }
    }
  }
}

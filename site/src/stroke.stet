// Works out what a pointer on the board is asking for.
import ./arrows { Ends }
import ./attempt { Attempt }
import ./cases { Case }
import ./clues { Step }
import ./flags { Flag }
import ./floor_plan { position, spot_edge, spot_radius, track_paint, track_width }
import ./geometry { Point }
import ./spots { Spot }

// Both are a little more than is drawn, since a finger isn't exact.
pub const spot_reach = spot_radius + 8.0
const track_reach = track_width

// Within this distance of a crossing, a pointer on one track may well be nearer to the other.
const crossing_reach = 60.0

// A step that has been begun: the pointer is `reach` along its track, which is `length` long.
pub data Lead { step: Step, reach: F64, length: F64 }

pub type Aim =
  | here          // The spot that the tracing has reached.
  | onward(Spot)  // A spot at the far end of an untraced track from here.
  | back          // The spot that the tracing came from.
  | along(Lead)
  | elsewhere(Spot)
  | nothing

pub fn Aim.is_miss(self) -> Bool { self is :elsewhere(_) | :nothing }

// `followed` is the turning that a drag has been following, if there is one.
pub fn aim_at(case: Case, attempt: Attempt, point: Point, followed: Step? = none) -> Aim {
  spot = spot_at(point) else {
    lead = lead_at(case, attempt.open_steps(), point, followed) else return :nothing
    return :along(lead)
  }

  if spot == attempt.here() { return :here }
  if attempt.open_steps().any(step => step.to == spot) { return :onward(spot) }
  if attempt.route.last()?.from == spot { :back } else { :elsewhere(spot) }
}

// A tap means a flag that it lands on, and never a turning that's further off than the flag is.
pub fn aim_of_tap(case: Case, attempt: Attempt, point: Point, shown: Flag?) -> Aim {
  aim = aim_at(case, attempt, point)
  flag = shown else return aim
  gap = flag.distance_to(point)
  if gap == 0.0 {
    return if flag.sign == :this_way { :onward(flag.spot) } else { :nothing }
  }

  :along(lead) = aim else return aim
  if case.curves[lead.step.stretch].passes_within(point, track_width / 2.0 + gap) {
    aim
  } else {
    :nothing
  }
}

pub fn spot_at(point: Point, reach: F64 = spot_reach) -> Spot? {
  Spot.all.first_where(spot => position(spot).distance_to(point) <= reach)
}

fn lead_at(case: Case, turnings: [Step], point: Point, followed: Step?) -> Lead? {
  stretch = if followed is some(step) and turnings.has(step) and is_still_on(case, step, point) {
    step.stretch
  } else {
    try track_at(case, point, turnings.map(it => it.stretch))
  }

  step = try turnings.first_where(it => it.stretch == stretch)
  curve = case.curve_of(step)
  Lead { step, reach: curve.distance_along(point), length: curve.length }
}

// A drag may stray further at a crossing. Elsewhere it has to be free to change to the next track.
fn is_still_on(case: Case, step: Step, point: Point) -> Bool {
  is_crossing = case.crossings.any(it => {
    [it.top, it.under].has(step.stretch) and it.point.distance_to(point) < crossing_reach
  })

  case.curves[step.stretch].passes_within(
    point,
    if is_crossing { track_reach } else { track_paint },
  )
}

// The track that a tap of the pencil means, unless that has toes.
pub fn scuffed_track_at(case: Case, point: Point) -> Ends? {
  if spot_at(point, reach: spot_edge) is not none { return none }
  all = List.filled_by(case.curves.size, index => index)
  stretch = case.mystery.evidence.stretches[try track_at(case, point, all)]
  if stretch.is_scuffed { arrows.ends_of(stretch) } else { none }
}

// Which of some tracks shows at a point. That's the last one painted there, or else the nearest.
fn track_at(case: Case, point: Point, stretches: [Int]) -> Int? {
  near = stretches.filter(it => case.curves[it].passes_within(point, track_reach))
  painted = near.filter(it => case.curves[it].passes_within(point, track_paint))
  if painted.is_empty() {
    near.min_by(it => case.curves[it].distance_to(point))
  } else {
    painted.max()
  }
}

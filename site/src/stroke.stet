// Works out what a pointer on the board is asking for.
import ./arrows { Ends }
import ./attempt { Attempt }
import ./cases { Case }
import ./clues { Step }
import ./floor_plan { position, spot_edge, spot_radius, track_paint, track_width }
import ./geometry { Point }
import ./spots { Spot }

// Both are a little more than is drawn, since a finger isn't exact.
pub const spot_reach = spot_radius + 8.0
const track_reach = track_width

// A step that has been begun: the pointer is `reach` along its track, which is `length` long.
pub data Lead { step: Step, reach: F64, length: F64 }

pub type Aim =
  | here          // The spot that the tracing has reached.
  | onward(Spot)  // A spot at the far end of an untraced track from here.
  | back          // The spot that the tracing came from.
  | along(Lead)
  | elsewhere(Spot)
  | nothing

pub fn aim_at(case: Case, attempt: Attempt, point: Point) -> Aim {
  spot = spot_at(point) else {
    return if lead_at(case, attempt, point) is some(lead) { :along(lead) } else { :nothing }
  }

  if spot == attempt.here() { return :here }
  if attempt.open_steps().any(step => step.to == spot) { return :onward(spot) }
  if attempt.route.last()?.from == spot { :back } else { :elsewhere(spot) }
}

pub fn spot_at(point: Point, reach: F64 = spot_reach) -> Spot? {
  Spot.all.first_where(spot => position(spot).distance_to(point) <= reach)
}

fn lead_at(case: Case, attempt: Attempt, point: Point) -> Lead? {
  near =
    attempt.open_steps().filter(step => case.curves[step.stretch].passes_within(point, track_reach))
  step = try near.min_by(step => case.curves[step.stretch].distance_to(point))
  curve = case.curve_of(step)
  Lead { step, reach: curve.distance_along(point), length: curve.length }
}

// The track that a tap of the pencil means, unless that has toes.
pub fn scuffed_track_at(case: Case, point: Point) -> Ends? {
  if spot_at(point, reach: spot_edge) is not none { return none }
  stretch = case.mystery.evidence.stretches[try track_at(case, point)]
  if stretch.is_scuffed { arrows.ends_of(stretch) } else { none }
}

// The track that shows at a point, which is the last one painted there, or else the nearest.
fn track_at(case: Case, point: Point) -> Int? {
  distances = case.curves.map(curve => curve.distance_to(point))
  if distances.find_last_where(it => it < track_paint) is some(top) { return top }
  least = try distances.min()
  if least < track_reach { distances.find(least) } else { none }
}

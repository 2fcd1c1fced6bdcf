// Puts an objection into words, and finds the place on the board that shows it.
import ./cases { Case }
import ./clues { Objection, Step }
import ./floor_plan { position }
import ./geometry { Point }
import ./paws { Prints }
import ./spots { Spot }
import ./words { track_name }

// `stretches` are the tracks that the clue is about, and `focus` is where to look.
pub data Rebuttal { title: Text, detail: Text, stretches: List<Int>, focus: Point }

pub fn rebut(case: Case, route: [Step], objection: Objection) -> Rebuttal {
  at = objection.at
  match objection.fault {
    :contradicts(:toes) => wrong_way(case, route[at])
    :contradicts(:stain(carried)) => wrong_prints(case, route[..at], route[at], carried)
    :contradicts(:overlap(under)) => too_soon(case, route[at], under)
    :left_over(stretch) => missed(case, stretch)
  }
}

fn went(step: Step) -> Text { "You went from the {step.from.label} to the {step.to.label}" }

fn wrong_way(case: Case, step: Step) -> Rebuttal {
  Rebuttal {
    title: "The toes point the other way",
    detail: "{went(step)}, but these prints lead from the {step.to.label} to the {step.from.label}.",
    stretches: [step.stretch],
    focus: clear_view_of(case, step.stretch),
  }
}

fn wrong_prints(case: Case, before: [Step], step: Step, carried: Prints) -> Rebuttal {
  evidence = case.mystery.evidence
  found = evidence.stretches[step.stretch].prints
  reason = reason_for(step.from, clues.last_prints(evidence, before))
  Rebuttal {
    title: "The prints don't match",
    detail: "{went(step)} along {found.label()} prints. {reason}, so they should be {carried.label()}.",
    stretches: before.last().map(it => [it.stretch, step.stretch].list()) else [step.stretch],
    focus: position(step.from),
  }
}

fn reason_for(spot: Spot, arriving: Prints) -> Text {
  if paws.source_at(spot) is not none { return "The {spot.label} coats every paw" }
  if spot == :bath { return "The bath washes every paw" }
  if arriving == :plain {
    "The paws arrived clean"
  } else {
    "The paws arrived with {arriving.label()}"
  }
}

fn too_soon(case: Case, step: Step, under: Int) -> Rebuttal {
  crossing = case.crossings.first_where(it => it.top == step.stretch and it.under == under)
    else panic("every overlap has a crossing")
  beneath = track_name(case.mystery.evidence.stretches[under])
  Rebuttal {
    title: "That track came later",
    detail: "{went(step)} too soon. Those prints lie on top of {beneath}, which you hadn't traced yet.",
    stretches: [under, step.stretch],
    focus: crossing.point,
  }
}

fn missed(case: Case, stretch: Int) -> Rebuttal {
  Rebuttal {
    title: "It isn't nap time yet",
    detail: "You reached the basket without tracing {track_name(case.mystery.evidence.stretches[stretch])}.",
    stretches: [stretch],
    focus: clear_view_of(case, stretch),
  }
}

// A place on a stretch that's as far as can be from the crossings, which would hide its prints.
fn clear_view_of(case: Case, stretch: Int) -> Point {
  curve = case.curves[stretch]
  places = [0.5, 0.4, 0.6, 0.3, 0.7].map(share => curve.pose_at(curve.length * share).point)
  places.max_by(place => case.crossings.map(it => it.point.distance_to(place)).min() else 0.0)
    else curve.middle()
}

// What a hint says against a turning that leads to no solution.
import ./clues { Clue, Evidence, Overlap, Step, agrees, is_on_tracks }
import ./paws
import ./spots

pub type Reason =
  | contradicts(Clue)
  | early_nap  // It leads to the basket, with tracks still to trace.
  | dead_end   // No clue speaks against it yet.

// Whether a reason is the first that applies to a step, coming after the steps in `before`.
pub spec fn is_first_reason(
  reason: Reason,
  evidence: Evidence,
  before: [Step],
  step: Step,
) -> Bool {
  stretch = evidence.stretches[step.stretch]
  carried = paws.leaving(step.from, clues.arriving(evidence, before))
  if not stretch.is_scuffed and stretch.from != step.from {
    reason == :contradicts(:toes)
  } else if stretch.prints != carried {
    reason == :contradicts(:stain(carried))
  } else if not agrees(evidence, before, step) {
    reason is :contradicts(:overlap(under))
      and evidence.overlaps.has(Overlap { top: step.stretch, under })
      and not clues.has_walked(before, under)
  } else if step.to == :basket {
    reason == :early_nap
  } else {
    reason == :dead_end
  }
}

// The clues can't tell whether a step is wrong, so the caller has to know that it is.
pub fn reason_against(evidence: Evidence, before: [Step], step: Step) -> Reason {
  proved require is_on_tracks(evidence, before) and 0 <= step.stretch < evidence.stretches.size
  claim is_first_reason(result, evidence, before, step)

  if clues.clue_against(evidence, before, step) is some(clue) { return :contradicts(clue) }
  if step.to == spots.finish { :early_nap } else { :dead_end }
}

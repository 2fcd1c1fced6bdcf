// The four rules that make a mystery an Outlaw.
import ./clues { Evidence, Step, agrees, has_walked, is_solution, is_stroke }
import ./mystery { Mystery, Verdict, verdict_of }
import ./solver { is_open }
import ./spots

// The rules, as a player would be told them.

spec fn is_long_and_scuffed(mystery: Mystery) -> Bool {
  mystery.evidence.stretches.size >= 22 and every at, step in mystery.real_walk {
    mystery.evidence.stretches[step.stretch].is_scuffed == (0 < at < mystery.real_walk.size - 1)
  }
}

spec fn has_one_solution(mystery: Mystery) -> Bool {
  every route: List<Step> {
    is_solution(mystery.evidence, route) == (route == mystery.real_walk)
  }
}

// Whether a step agrees with the toes and the overlaps, coming after the steps in `before`.
spec fn agrees_but_for_stains(evidence: Evidence, before: [Step], step: Step) -> Bool {
  stretch = evidence.stretches[step.stretch]
  (stretch.is_scuffed or stretch.from == step.from) and every overlap in evidence.overlaps {
    if overlap.top == step.stretch { has_walked(before, overlap.under) }
  }
}

spec fn begins_well_but_for_stains(evidence: Evidence, route: [Step]) -> Bool {
  is_stroke(evidence, route)
    and every i in 0..route.size { agrees_but_for_stains(evidence, route[..i], route[i]) }
}

spec fn fits_but_for_stains(evidence: Evidence, route: [Step]) -> Bool {
  begins_well_but_for_stains(evidence, route)
    and clues.end_of(route) == :basket
    and every stretch in 0..evidence.stretches.size { has_walked(route, stretch) }
}

spec fn needs_the_stains(mystery: Mystery) -> Bool {
  any route: List<Step> {
    fits_but_for_stains(mystery.evidence, route) and verdict_of(route) == opposite(mystery.verdict)
  }
}

spec fn needs_the_overlaps(mystery: Mystery) -> Bool {
  any route: List<Step> {
    is_solution(Evidence { ..mystery.evidence, overlaps: [] }, route)
      and verdict_of(route) == opposite(mystery.verdict)
  }
}

// Whether the real walk could have taken another way at this step, with no clue against it yet.
spec fn has_trap_at(mystery: Mystery, at: Int) -> Bool {
  before = mystery.real_walk[..at]
  any step: Step {
    is_open(mystery.evidence, before, step)
      and step != mystery.real_walk[at]
      and step.to != :basket
      and agrees(mystery.evidence, before, step)
  }
}

pub spec fn meets_the_rules(mystery: Mystery) -> Bool {
  is_long_and_scuffed(mystery)
    and has_one_solution(mystery)
    and needs_the_stains(mystery)
    and needs_the_overlaps(mystery)
    and range_list(0, mystery.real_walk.size).count(at => has_trap_at(mystery, at)) >= 3
}

// The check.

pub fn qualifies(mystery: Mystery) -> Bool {
  claim if result { meets_the_rules(mystery) }

  (stretches, walk) = (mystery.evidence.stretches, mystery.real_walk)
  if stretches.size < 22 { return false }
  for at, step in walk {
    if stretches[step.stretch].is_scuffed != (0 < at < walk.size - 1) { return false }
  }

  // The two searches come last, since they're the slow part.
  mystery.solutions.size == 1
    and steps_with_traps(mystery) >= 3
    and misled_without_overlaps(mystery) is not none
    and misled_without_stains(mystery) is not none
}

fn opposite(verdict: Verdict) -> Verdict {
  claim result != verdict

  if verdict == :cake_first { :bath_first } else { :cake_first }
}

// A step counts once, however many traps it has.
fn steps_with_traps(mystery: Mystery) -> Int {
  claim result == range_list(0, mystery.real_walk.size).count(at => has_trap_at(mystery, at))

  var count = 0
  for at in 0..mystery.real_walk.size {
    if finds_trap_at(mystery, at) { count += 1 }
  }

  count
}

fn finds_trap_at(mystery: Mystery, at: Int) -> Bool {
  proved require 0 <= at < mystery.real_walk.size
  claim result == has_trap_at(mystery, at)

  before = mystery.real_walk[..at]
  solver.open_steps(mystery.evidence, before).any(step => {
    step != mystery.real_walk[at]
      and step.to != spots.finish
      and clues.clue_against(mystery.evidence, before, step) is none
  })
}

// A route to the wrong verdict, which only the overlaps speak against.
fn misled_without_overlaps(mystery: Mystery) -> List<Step>? {
  claim (result is not none) == needs_the_overlaps(mystery)

  solver.solutions(Evidence { ..mystery.evidence, overlaps: [] })
    .first_where(route => verdict_of(route) == opposite(mystery.verdict))
}

// A route to the wrong verdict, which only the stains speak against.
fn misled_without_stains(mystery: Mystery) -> List<Step>? {
  claim if result is not none { needs_the_stains(mystery) }

  finish_without_stains(mystery.evidence, [], opposite(mystery.verdict))
}

// Far too many routes fit without the stains to list them all, so this stops at the first.
fn finish_without_stains(evidence: Evidence, so_far: [Step], wanted: Verdict) -> List<Step>? {
  proved require begins_well_but_for_stains(evidence, so_far)
  claim if result is some(route) {
    fits_but_for_stains(evidence, route) and verdict_of(route) == wanted
  }

  if clues.end_of(so_far) == spots.finish {
    for stretch in 0..evidence.stretches.size {
      if not has_walked(so_far, stretch) { return none }
    }

    return if verdict_of(so_far) == wanted { so_far.list() } else { none }
  }

  for step in solver.open_steps(evidence, so_far) {
    stretch = evidence.stretches[step.stretch]
    if not stretch.is_scuffed and stretch.from != step.from { continue }
    if evidence.overlaps.any(it => it.top == step.stretch and not has_walked(so_far, it.under)) {
      continue
    }

    if finish_without_stains(evidence, so_far + [step], wanted) is some(route) { return route }
  }

  none
}

// Finds every route that fits the clues.
import ./clues { Evidence, Step, agrees_up_to, is_solution, is_stroke }
import ./spots

// The steps that could come next, whatever the clues say: along any stretch that ends here and
// hasn't been walked.
pub fn open_steps(evidence: Evidence, route: [Step]) -> List<Step> {
  claim every step: Step { result.has(step) == is_open(evidence, route, step) }

  here = clues.end_of(route)
  var steps = List<Step>()
  for index, stretch in evidence.stretches {
    if clues.has_walked(route, index) { continue }
    if stretch.from == here {
      steps.push(Step { stretch: index, from: here, to: stretch.to })
    } else if stretch.to == here {
      steps.push(Step { stretch: index, from: here, to: stretch.from })
    }
  }

  steps
}

pub spec fn is_open(evidence: Evidence, route: [Step], step: Step) -> Bool {
  0 <= step.stretch < evidence.stretches.size
    and evidence.stretches[step.stretch].joins(step.from, step.to)
    and step.from == clues.end_of(route)
    and not clues.has_walked(route, step.stretch)
}

pub fn solutions(evidence: Evidence) -> List<List<Step>> {
  claim every route: List<Step> { result.has(route) == is_solution(evidence, route) }

  solutions_from(evidence, [])
}

pub spec fn begins_with(route: [Step], beginning: [Step]) -> Bool {
  beginning.size <= route.size and route[..beginning.size] == beginning
}

fn solutions_from(evidence: Evidence, so_far: [Step]) -> List<List<Step>> {
  proved require is_stroke(evidence, so_far) and agrees_up_to(evidence, so_far, so_far.size)
  claim every route in result { is_solution(evidence, route) }
  claim every route: List<Step> {
    if is_solution(evidence, route) and begins_with(route, so_far) { result.has(route) }
  }

  var found = List<List<Step>>()
  if clues.end_of(so_far) == spots.finish and clues.judge(evidence, so_far) is none {
    found.push(so_far)
  }

  steps = open_steps(evidence, so_far)
  for index, step in steps {
    // A solution that begins this way has been found, or else its next step is still to be tried.
    invariant every route: List<Step> {
      if is_solution(evidence, route) and begins_with(route, so_far) {
        found.has(route) or (route.size > so_far.size and steps[index..].has(route[so_far.size]))
      }
    }

    if clues.clue_against(evidence, so_far, step) is none {
      found.append(solutions_from(evidence, so_far + [step]))
    }
  }

  found
}

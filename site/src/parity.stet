// Why a tracing never comes to a dead end. A stroke uses two tracks each time that it passes a
// spot, and so does the real walk. So where a stroke stops, short of the basket, one is still
// untraced.
import ./clues { Evidence, Step, has_walked, is_solution, is_stroke }
import ./solver { is_open }
import ./spots { Spot }

// Whether a route has used this stretch, and just one of its ends is at the spot.
spec fn is_used_at(evidence: Evidence, route: [Step], spot: Spot, index: Int) -> Bool {
  stretch = evidence.stretches[index]
  has_walked(route, index) and (stretch.from == spot) != (stretch.to == spot)
}

spec fn used_at(evidence: Evidence, route: [Step], spot: Spot) -> Int {
  range_list(0, evidence.stretches.size).count(index => is_used_at(evidence, route, spot, index))
}

// A stroke has used an odd number of tracks only at its two ends.
proof fn odd_at_the_ends(evidence: Evidence, route: [Step], spot: Spot) {
  require is_stroke(evidence, route)
  claim (used_at(evidence, route, spot) % 2 == 1)
    == ((spot == :doormat) != (spot == clues.end_of(route)))

  if route.size > 0 {
    before = route[..route.size - 1]
    odd_at_the_ends(evidence, before, spot)
    count_differs_at(
      range_list(0, evidence.stretches.size),
      route[route.size - 1].stretch,
      index => is_used_at(evidence, route, spot, index),
      index => is_used_at(evidence, before, spot, index),
    )
  }
}

pub proof fn has_a_way_on(evidence: Evidence, solution: [Step], route: [Step]) {
  require is_solution(evidence, solution) and is_stroke(evidence, route)
  require clues.end_of(route) != :basket
  claim any step: Step { is_open(evidence, route, step) }

  here = clues.end_of(route)
  odd_at_the_ends(evidence, route, here)
  odd_at_the_ends(evidence, solution, here)
  if every step: Step { not is_open(evidence, route, step) } {
    prove every index, stretch in evidence.stretches {
      is_used_at(evidence, route, here, index) == is_used_at(evidence, solution, here, index)
    } by {
      prove not is_open(evidence, route, Step { stretch: index, from: here, to: stretch.to })
      prove not is_open(evidence, route, Step { stretch: index, from: here, to: stretch.from })
    }
  }
}

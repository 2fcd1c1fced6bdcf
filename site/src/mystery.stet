// A walk, the clues that it leaves, and the question that those clues have to settle.
import ./clues { Evidence, Overlap, Step, Stretch, agrees_up_to, is_solution, is_stroke }
import ./paws
import ./solver
import ./spots { Spot }

// An afternoon in the making. The only way to add a clue is to take a step, so the clues can't
// disagree with the walk.
pub type Walk { pub readonly evidence: Evidence, pub readonly route: List<Step> }
  claim is_stroke(@evidence, @route) and agrees_up_to(@evidence, @route, @route.size)
  claim @route.size == @evidence.stretches.size
  claim every index, step in @route { step.stretch == index }
  claim every overlap in @evidence.overlaps { 0 <= overlap.under < overlap.top < @route.size }

pub fn Walk.new() -> Walk {
  claim result.route.is_empty()

  Walk { evidence: Evidence { stretches: [], overlaps: [] }, route: [] }
}

// Walks on to a spot, treading on the earlier stretches whose indexes are in `crossed`.
pub fn Walk.go(edit self, to: Spot, crossed: [Int] = [], is_scuffed: Bool = false) {
  require crossed.all(under => 0 <= under < @route.size)
  claim @route.size == old @route.size + 1 and clues.end_of(@route) == to

  // It leaves one stretch, which points the way that it went, and its overlaps. No clue is lost.
  spec last = old @route.size
  claim @route[..last] == old @route and @evidence.stretches[..last] == old @evidence.stretches
  claim @evidence.stretches[last].to == to and @evidence.stretches[last].is_scuffed == is_scuffed
  claim @evidence.overlaps
    == old @evidence.overlaps + crossed.map(under => Overlap { top: last, under })

  (from, top) = (clues.end_of(@route), @route.size)
  prints = paws.leaving(from, clues.last_prints(@evidence, @route))
  @evidence.stretches.push(Stretch { from, to, prints, is_scuffed })
  @evidence.overlaps.append(crossed.map(under => Overlap { top, under }))
  @route.push(Step { stretch: top, from, to })

  // The new clues are all about the new step, so the earlier steps still agree with them.
  prove every i in 0..top { clues.agrees(@evidence, @route[..i], @route[i]) }

  // And each stretch that the new step treads on was walked before it.
  prove every under in crossed { @route[..top][under].stretch == under }
}

pub type Verdict = cake_first | bath_first

// What a route says about the cake and the bath. It says nothing unless it visits each just once.
pub fn verdict_of(route: [Step]) -> Verdict? {
  claim (result is not none) == (visits(route, :cake) == 1 and visits(route, :bath) == 1)
  claim if result is some(verdict) {
    any cake in 0..route.size {
      any bath in 0..route.size {
        route[cake].to == :cake
          and route[bath].to == :bath
          and (verdict == :cake_first) == (cake < bath)
      }
    }
  }

  if visits(route, :cake) != 1 or visits(route, :bath) != 1 { return none }
  cake = try route.find_where(step => step.to == :cake)
  bath = try route.find_where(step => step.to == :bath)
  if cake < bath { :cake_first } else { :bath_first }
}

pub fn visits(route: [Step], spot: Spot) -> Int {
  claim (result == 0) == every step in route { step.to != spot }
  claim (result == 1) == any at in 0..route.size { comes_only_at(route, spot, at) }

  route.count(step => step.to == spot)
}

// Whether the step whose index is `at` arrives at a spot, and no other step does.
pub spec fn comes_only_at(route: [Step], spot: Spot, at: Int) -> Bool {
  0 <= at < route.size and every i, step in route { (step.to == spot) == (i == at) }
}

pub type Mystery {
  pub readonly evidence: Evidence,
  pub readonly real_walk: List<Step>,
  pub readonly solutions: List<List<Step>>,
  pub readonly verdict: Verdict,
}
  claim is_solution(@evidence, @real_walk) and verdict_of(@real_walk) == @verdict
  claim every route: List<Step> { @solutions.has(route) == is_solution(@evidence, route) }

  // Whichever route a player finds, its replay tells the truth about the cake and the bath.
  claim every route: List<Step> {
    if is_solution(@evidence, route) { verdict_of(route) == @verdict }
  }

  // A player names only the next spot, and is judged on reaching the basket. Neither of those can
  // keep them from a solution.
  claim has_no_twin_tracks(@evidence)
  claim every route: List<Step> {
    if is_solution(@evidence, route) { comes_only_at(route, :basket, route.size - 1) }
  }

// Whether no two stretches join the same two spots.
fn has_no_twin_tracks(evidence: Evidence) -> Bool {
  claim result == every later, stretch in evidence.stretches {
    every other in evidence.stretches[..later] { not other.joins(stretch.from, stretch.to) }
  }

  for later, stretch in evidence.stretches {
    if evidence.stretches[..later].any(it => it.joins(stretch.from, stretch.to)) { return false }
  }

  true
}

spec fn is_whole_afternoon(route: [Step]) -> Bool {
  comes_only_at(route, :basket, route.size - 1)
    and visits(route, :cake) == 1
    and visits(route, :bath) == 1
}

spec fn settles_the_verdict(walk: Walk) -> Bool {
  every route: List<Step> {
    if is_solution(walk.evidence, route) { verdict_of(route) == verdict_of(walk.route) }
  }
}

// Makes a mystery of a walk, unless it's unfinished, a player couldn't trace it, or its clues leave
// the verdict in doubt.
pub fn Mystery.of(walk: Walk) -> Mystery? {
  claim (result is not none)
    == (is_whole_afternoon(walk.route)
      and has_no_twin_tracks(walk.evidence)
      and settles_the_verdict(walk))
  claim if result is some(it) { it.evidence == walk.evidence and it.real_walk == walk.route }

  if clues.end_of(walk.route) != spots.finish or visits(walk.route, spots.finish) != 1 {
    return none
  }

  if not has_no_twin_tracks(walk.evidence) { return none }
  verdict = try verdict_of(walk.route)
  solutions = solver.solutions(walk.evidence)
  if solutions.any(route => verdict_of(route) != verdict) { return none }
  prove every route: List<Step> {
    if is_solution(walk.evidence, route) { comes_only_at(route, :basket, route.size - 1) }
  } by {
    basket_comes_last(walk, route)
  }

  Mystery { evidence: walk.evidence, real_walk: walk.route, solutions, verdict }
}

// Only the walk's last stretch touches the basket, so a route that gets there can't go on.
proof fn basket_comes_last(walk: Walk, route: [Step]) {
  require comes_only_at(walk.route, :basket, walk.route.size - 1)
    and is_solution(walk.evidence, route)
  claim comes_only_at(route, :basket, route.size - 1)

  prove every i, stretch in walk.evidence.stretches {
    if stretch.from == :basket or stretch.to == :basket { i == walk.route.size - 1 }
  }
}

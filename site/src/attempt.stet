// A player's tracing of one mystery. Every way of playing goes through this type.
import ./clues { Objection, Step, agrees_up_to, is_solution, is_stroke, is_true_of }
import ./mystery { Mystery, Verdict, verdict_of }
import ./parity
import ./solver { begins_with }
import ./spots { Spot }

pub type Attempt { pub readonly mystery: Mystery, pub readonly route: List<Step> }
  // Whatever a player does, the tracing is one unbroken line that uses no stretch twice.
  claim is_stroke(@mystery.evidence, @route)

pub type Outcome = unfinished | rejected(Objection) | solved(Verdict)

// What the dog's scent says: the step to take next, or how many steps are worth keeping.
pub type Hint = onward(Step) | astray(keep: Int)

pub fn Attempt.new(take mystery: Mystery) -> Attempt {
  claim result.mystery == mystery and result.route.is_empty()

  Attempt { mystery, route: [] }
}

// Traces a mystery by naming its spots, as far as they follow the tracks.
pub fn Attempt.through(take mystery: Mystery, places: [Spot]) -> Attempt {
  claim result.mystery == mystery
  claim result.route.size <= places.size
  claim every i, step in result.route { step.to == places[i] }

  // So any solution can be entered, and a saved tracing comes back just as it was.
  claim every route: List<Step> {
    if is_stroke(mystery.evidence, route) and route.map(step => step.to) == places {
      result.route == route
    }
  }

  var attempt = Attempt(mystery)
  for at, spot in places {
    invariant attempt.route.size == at
    invariant every route: List<Step> {
      if is_stroke(attempt.mystery.evidence, route) and route.map(step => step.to) == places {
        attempt.route == route[..at]
      }
    }

    if not attempt.go(spot) { break }
  }

  attempt
}

pub fn Attempt.here(self) -> Spot {
  claim result == clues.end_of(@route)

  clues.end_of(@route)
}

pub fn Attempt.open_steps(self) -> List<Step> {
  claim every step: Step {
    result.has(step) == solver.is_open(@mystery.evidence, @route, step)
  }

  // However a player turns, they aren't stranded before the basket, where they'd never be judged.
  claim if @here() != :basket { not result.is_empty() }

  proof if @here() != :basket {
    parity.has_a_way_on(@mystery.evidence, @mystery.real_walk, @route)
  }

  solver.open_steps(@mystery.evidence, @route)
}

// Follows the untraced stretch that leads from here to a spot, if there is one. The clues have no
// say in this, since reading them is the player's job.
pub fn Attempt.go(edit self, to: Spot) -> Bool {
  claim result == any step: Step {
    solver.is_open(@mystery.evidence, old @route, step) and step.to == to
  }

  claim if result {
    @here() == to and @route.size == old @route.size + 1 and begins_with(@route, old @route)
  }

  claim if not result { @route == old @route }
  claim @mystery == old @mystery

  // Naming a spot leaves no doubt about the track, so the player gets the one that they meant.
  claim every step: Step {
    if solver.is_open(@mystery.evidence, old @route, step) and step.to == to {
      @route == old @route + [step]
    }
  }

  step = @open_steps().first_where(it => it.to == to) else return false
  @route.push(step)
  true
}

// Takes back all but the first `count` steps.
pub fn Attempt.rewind(edit self, count: Size) {
  claim @route == (old @route)[..min(count, old @route.size)] and @mystery == old @mystery

  @route.truncate(count)
}

pub fn Attempt.outcome(self) -> Outcome {
  spec evidence = @mystery.evidence
  claim never panics
  claim terminates
  claim (result is :unfinished) == (clues.end_of(@route) != :basket)
  claim (result is :solved(_)) == is_solution(evidence, @route)
  claim if result is :solved(verdict) {
    verdict_of(@route) == verdict and verdict_of(@mystery.real_walk) == verdict
  }

  claim if result is :rejected(objection) {
    is_true_of(objection, evidence, @route) and agrees_up_to(evidence, @route, objection.at)
  }

  if @here() != spots.finish { return :unfinished }
  if clues.judge(@mystery.evidence, @route) is some(objection) { return :rejected(objection) }
  :solved(@mystery.verdict)
}

// The latest point, within the first `count` steps and the one after, at which the clues in sight
// allowed another way. It's given as the number of steps before it.
pub fn Attempt.last_turning(self, count: Size) -> Size {
  spec end = min(count + 1, @route.size)
  claim result == 0 or (result < end and @is_turning(result))
  claim every at in result + 1..end { not @is_turning(at) }

  for at in reverse 0..min(count + 1, @route.size) {
    if @had_another_way(at) { return at }
  }

  0
}

// Whether some other step agrees with the clues, in place of the one whose index is `at`. The
// basket doesn't count, since it's plain that it comes last.
spec fn Attempt.is_turning(self, at: Int) -> Bool {
  any step: Step {
    solver.is_open(@mystery.evidence, @route[..at], step)
      and step != @route[at]
      and step.to != :basket
      and clues.agrees(@mystery.evidence, @route[..at], step)
  }
}

fn Attempt.had_another_way(self, at: Size) -> Bool {
  proved require at < @route.size
  claim result == @is_turning(at)

  (evidence, before) = (@mystery.evidence, @route[..at])
  solver.open_steps(evidence, before).any(step => {
    step != @route[at]
      and step.to != spots.finish
      and clues.clue_against(evidence, before, step) is none
  })
}

spec fn Attempt.can_be_finished(self, beginning: [Step]) -> Bool {
  any route in @mystery.solutions { begins_with(route, beginning) }
}

// Trying again after a rejection takes back the step at fault, and never a step that was right.
// What it keeps can always be finished.
pub proof fn trying_again_is_fair(attempt: Attempt, objection: Objection, good: Size) {
  require attempt.outcome() == :rejected(objection) and objection.at >= 0
  require good <= attempt.route.size and attempt.can_be_finished(attempt.route[..good])

  spec kept = attempt.last_turning(objection.at)
  claim kept < attempt.route.size and agrees_up_to(attempt.mystery.evidence, attempt.route, kept)
  claim good <= kept
  claim attempt.can_be_finished(attempt.route[..kept])

  prove every solution in attempt.mystery.solutions {
    shared_steps(solution, attempt.route) <= kept
  } by {
    spec at = shared_steps(solution, attempt.route)
    parting_is_a_turning(attempt, solution, at)
    prove at <= objection.at
  }
}

// Where a wrong route parts from a solution, the solution's own step was another way.
proof fn parting_is_a_turning(attempt: Attempt, solution: [Step], at: Int) {
  spec evidence = attempt.mystery.evidence

  require is_solution(evidence, solution) and not is_solution(evidence, attempt.route)
  require attempt.here() == :basket and at == shared_steps(solution, attempt.route)

  claim at < attempt.route.size and at < solution.size and attempt.is_turning(at)

  prove mystery.comes_only_at(solution, :basket, solution.size - 1)
  prove at < attempt.route.size
  prove clues.has_walked(solution, attempt.route[at].stretch)
  prove at < solution.size
  prove solver.is_open(evidence, attempt.route[..at], solution[at])
  prove solution[at].stretch != attempt.route[at].stretch
  prove at < solution.size - 1
  prove clues.agrees(evidence, attempt.route[..at], solution[at])
}

// It's none only when there's nothing left to do.
pub fn Attempt.hint(self) -> Hint? {
  claim if result is some(:onward(step)) { @can_be_finished(@route + [step]) }
  claim if result is some(:astray(keep)) {
    0 <= keep < @route.size
      and @can_be_finished(@route[..keep])
      and not @can_be_finished(@route[..keep + 1])
  }

  claim (result is none) == is_solution(@mystery.evidence, @route)
  claim never panics
  claim terminates

  nearest = @mystery.solutions.max_by(route => shared_steps(route, @route))
    else panic("the real walk is always a solution")
  keep = shared_steps(nearest, @route)
  if keep < @route.size { return :astray(keep) }

  :onward(try nearest.get(keep))
}

// How many steps two routes take before they part.
fn shared_steps(one: [Step], other: [Step]) -> Size {
  claim result <= min(one.size, other.size) and one[..result] == other[..result]
  claim if result < min(one.size, other.size) { one[result] != other[result] }

  var count: Size = 0
  while count < min(one.size, other.size) and one[count] == other[count] { count += 1 }
  count
}

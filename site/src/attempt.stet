// A player's tracing of one mystery. Every way of playing goes through this type.
import ./clues { Objection, Step, agrees_up_to, is_solution, is_stroke, is_true_of }
import ./mystery { Mystery, Verdict, verdict_of }
import ./parity
import ./reasons { Reason, is_first_reason, reason_against }
import ./solver { begins_with }
import ./spots { Spot }

// `before_drop` is the tracing that can be put back, if the latest change dropped steps from it.
pub type Attempt {
  pub readonly mystery: Mystery,
  pub readonly route: List<Step>,
  pub readonly before_drop: List<Step>? = none,
}
  // Whatever a player does, the tracing is one unbroken line that uses no stretch twice.
  claim is_stroke(@mystery.evidence, @route)

  // What's put back is a tracing of this same mystery, and only ever adds to the one that's there.
  claim if @before_drop is some(whole) {
    is_stroke(@mystery.evidence, whole) and begins_with(whole, @route) and @route.size < whole.size
  }

pub type Outcome = unfinished | rejected(Objection) | solved(Verdict)

pub data WrongTurning { step: Step, reason: Reason }

// What the dog's scent says: the step to take next and what's wrong with the others, or how many
// steps are worth keeping and what's wrong with the one after those.
pub type Hint =
  | onward(step: Step, crossed_out: List<WrongTurning>)
  | astray(keep: Int, reason: Reason)

pub fn Attempt.new(take mystery: Mystery) -> Attempt {
  claim result.mystery == mystery and result.route.is_empty() and result.before_drop is none

  Attempt { mystery, route: [] }
}

// Traces a mystery by naming its spots, as far as they follow the tracks.
pub fn Attempt.through(take mystery: Mystery, places: [Spot]) -> Attempt {
  claim result.mystery == mystery and result.before_drop is none
  claim result.route.size <= places.size
  claim every i, step in result.route { step.to == places[i] }

  // So any solution can be entered, and a saved tracing comes back just as it was.
  claim every route: List<Step> {
    if is_stroke(mystery.evidence, route) and route.map(step => step.to) == places {
      result.route == route
    }
  }

  var attempt = Attempt(mystery)
  for at, spot in places {
    invariant attempt.route.size == at
    invariant every route: List<Step> {
      if is_stroke(attempt.mystery.evidence, route) and route.map(step => step.to) == places {
        attempt.route == route[..at]
      }
    }

    if not attempt.go(spot) { break }
  }

  attempt
}

pub fn Attempt.here(self) -> Spot {
  claim result == clues.end_of(@route)

  clues.end_of(@route)
}

pub fn Attempt.open_steps(self) -> List<Step> {
  claim every step: Step {
    result.has(step) == solver.is_open(@mystery.evidence, @route, step)
  }

  // However a player turns, they aren't stranded before the basket, where they'd never be judged.
  claim if @here() != :basket { not result.is_empty() }

  proof if @here() != :basket {
    parity.has_a_way_on(@mystery.evidence, @mystery.real_walk, @route)
  }

  solver.open_steps(@mystery.evidence, @route)
}

// Follows the untraced stretch that leads from here to a spot, if there is one. The clues have no
// say in this, since reading them is the player's job.
pub fn Attempt.go(edit self, to: Spot) -> Bool {
  claim result == any step: Step {
    solver.is_open(@mystery.evidence, old @route, step) and step.to == to
  }

  claim if result {
    @here() == to and @route.size == old @route.size + 1 and begins_with(@route, old @route)
  }

  claim if not result { @route == old @route }
  claim @mystery == old @mystery
  claim @before_drop == if result { none } else { old @before_drop }

  // Naming a spot leaves no doubt about the track, so the player gets the one that they meant.
  claim every step: Step {
    if solver.is_open(@mystery.evidence, old @route, step) and step.to == to {
      @route == old @route + [step]
    }
  }

  step = @open_steps().first_where(it => it.to == to) else return false
  @route.push(step)
  @before_drop = none
  true
}

// Takes back all but the first `count` steps.
pub fn Attempt.rewind(edit self, count: Size) {
  claim @route == (old @route)[..min(count, old @route.size)] and @mystery == old @mystery
  claim @before_drop is none

  @route.truncate(count)
  @before_drop = none
}

// Takes back the same steps as `rewind`, but so that they can be put back.
pub fn Attempt.drop_after(edit self, count: Size) {
  require count < @route.size
  claim @route == (old @route)[..count] and @mystery == old @mystery
  claim @before_drop == old @route

  @before_drop = @route
  @route.truncate(count)
}

pub fn Attempt.put_back(edit self) {
  claim @route == (old @before_drop else old @route) and @mystery == old @mystery
  claim @before_drop is none

  if @before_drop.take() is some(whole) { @route = whole }
}

pub fn Attempt.outcome(self) -> Outcome {
  spec evidence = @mystery.evidence
  claim never panics
  claim terminates
  claim (result is :unfinished) == (clues.end_of(@route) != :basket)
  claim (result is :solved(_)) == is_solution(evidence, @route)
  claim if result is :solved(verdict) {
    verdict_of(@route) == verdict and verdict_of(@mystery.real_walk) == verdict
  }

  claim if result is :rejected(objection) {
    is_true_of(objection, evidence, @route) and agrees_up_to(evidence, @route, objection.at)
  }

  if @here() != spots.finish { return :unfinished }
  if clues.judge(@mystery.evidence, @route) is some(objection) { return :rejected(objection) }
  :solved(@mystery.verdict)
}

spec fn Attempt.can_be_finished(self, beginning: [Step]) -> Bool {
  any route in @mystery.solutions { begins_with(route, beginning) }
}

// How many steps come before the first wrong turning, or all of them if there's been none. These
// are what "Try again" keeps.
pub fn Attempt.right_steps(self) -> Size {
  claim result <= @route.size and @can_be_finished(@route[..result])
  claim every count in result + 1..=@route.size { not @can_be_finished(@route[..count]) }

  shared_steps(@nearest_solution(), @route)
}

// Trying again after a rejection takes back the step at fault, and never a step that was right.
// What it keeps can always be finished.
pub proof fn trying_again_is_fair(attempt: Attempt, objection: Objection, good: Size) {
  require attempt.outcome() == :rejected(objection) and objection.at >= 0
  require good <= attempt.route.size and attempt.can_be_finished(attempt.route[..good])

  spec kept = attempt.right_steps()
  claim kept < attempt.route.size and agrees_up_to(attempt.mystery.evidence, attempt.route, kept)
  claim good <= kept
  claim attempt.can_be_finished(attempt.route[..kept])

  prove every solution in attempt.mystery.solutions {
    if begins_with(solution, attempt.route[..kept]) {
      kept < attempt.route.size and agrees_up_to(attempt.mystery.evidence, attempt.route, kept)
    }
  } by {
    if begins_with(solution, attempt.route[..kept]) { parts_early(attempt, solution, kept) }
  }
}

// What a wrong route shares with a solution agrees with the clues, and stops short of the basket.
proof fn parts_early(attempt: Attempt, solution: [Step], shared: Size) {
  spec evidence = attempt.mystery.evidence

  require is_solution(evidence, solution) and not is_solution(evidence, attempt.route)
  require attempt.here() == :basket
  require shared <= attempt.route.size and begins_with(solution, attempt.route[..shared])

  claim shared < attempt.route.size and agrees_up_to(evidence, attempt.route, shared)

  prove every i in 0..shared {
    attempt.route[..i] == solution[..i] and attempt.route[i] == solution[i]
  }
}

// It's none only when there's nothing left to do.
pub fn Attempt.hint(self) -> Hint? {
  claim if result is some(:onward(step, _)) { @can_be_finished(@route + [step]) }
  claim if result is some(:astray(keep, _)) {
    0 <= keep < @route.size
      and @can_be_finished(@route[..keep])
      and not @can_be_finished(@route[..keep + 1])
  }

  claim if result is some(:onward(_, crossed_out)) { @are_the_wrong_turnings(crossed_out) }
  claim if result is some(:astray(keep, reason)) {
    is_first_reason(reason, @mystery.evidence, @route[..keep], @route[keep])
  }

  claim (result is none) == is_solution(@mystery.evidence, @route)
  claim never panics
  claim terminates

  nearest = @nearest_solution()
  keep = shared_steps(nearest, @route)
  if keep < @route.size {
    return :astray(keep, reason_against(@mystery.evidence, @route[..keep], @route[keep]))
  }

  :onward(try nearest.get(keep), @wrong_turnings())
}

// Whether these are just the turnings after which no route can be finished, each with its reason.
spec fn Attempt.are_the_wrong_turnings(self, turnings: [WrongTurning]) -> Bool {
  (every step: Step {
    (any turning in turnings { turning.step == step })
      == (solver.is_open(@mystery.evidence, @route, step) and not @can_be_finished(@route + [step]))
  })
    and every turning in turnings {
      is_first_reason(turning.reason, @mystery.evidence, @route, turning.step)
    }
}

// A case can have several solutions, so a turning isn't wrong just because the hint names another.
fn Attempt.wrong_turnings(self) -> List<WrongTurning> {
  claim @are_the_wrong_turnings(result)

  @open_steps()
    .filter(step => not @leads_to_a_solution(step))
    .map(step => WrongTurning { step, reason: reason_against(@mystery.evidence, @route, step) })
}

fn Attempt.leads_to_a_solution(self, step: Step) -> Bool {
  claim result == @can_be_finished(@route + [step])

  @mystery.solutions.any(
    it => shared_steps(it, @route) == @route.size and it.get(@route.size) == step
  )
}

// Whichever solution a player has in mind, a hint never crosses out its next step.
pub proof fn crosses_out_fairly(attempt: Attempt, turning: WrongTurning, solution: [Step]) {
  require attempt.hint() is some(:onward(_, crossed_out)) and crossed_out.has(turning)
  require is_solution(attempt.mystery.evidence, solution)
  claim not begins_with(solution, attempt.route + [turning.step])
}

// A hint never says that it isn't nap time to a player who has just that one track left.
pub proof fn early_nap_leaves_a_track(attempt: Attempt, step: Step) {
  spec evidence = attempt.mystery.evidence

  require attempt.hint() is some(:onward(_, crossed_out))
    and crossed_out.has(WrongTurning { step, reason: :early_nap })

  claim any stretch in 0..evidence.stretches.size {
    stretch != step.stretch and not clues.has_walked(attempt.route, stretch)
  }

  // The route would agree with every clue and end at the basket, and yet not be a solution.
  spec whole = attempt.route + [step]
  prove attempt.can_be_finished(attempt.route)
  prove every solution in attempt.mystery.solutions {
    if begins_with(solution, attempt.route) {
      every i in 0..attempt.route.size {
        attempt.route[..i] == solution[..i] and attempt.route[i] == solution[i]
      }
    }
  }

  prove agrees_up_to(evidence, attempt.route, attempt.route.size)
  prove step.to == :basket and clues.agrees(evidence, attempt.route, step)
  prove is_stroke(evidence, whole)
  prove agrees_up_to(evidence, whole, whole.size)
  prove not attempt.can_be_finished(whole)
  prove begins_with(whole, whole)
  prove not is_solution(evidence, whole)
}

// The solution that the tracing follows furthest.
fn Attempt.nearest_solution(self) -> List<Step> {
  @mystery.solutions.max_by(route => shared_steps(route, @route))
    else panic("the real walk is always a solution")
}

// How many steps two routes take before they part.
fn shared_steps(one: [Step], other: [Step]) -> Size {
  claim result <= min(one.size, other.size) and one[..result] == other[..result]
  claim if result < min(one.size, other.size) { one[result] != other[result] }

  var count: Size = 0
  while count < min(one.size, other.size) and one[count] == other[count] { count += 1 }
  count
}

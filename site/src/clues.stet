// The clues that the tracks give, and the judge that holds a route against them. Nothing here
// knows the real walk, so the judge can't favor it over another route that fits.
import ./paws { Prints }
import ./spots { Spot }

// The track between two spots. Its toes point from `from` to `to`, unless it's scuffed, and then
// nobody can tell which way it was walked.
pub data Stretch { from: Spot, to: Spot, prints: Prints, is_scuffed: Bool = false }

// Two stretches that cross, by their indexes.
pub data Overlap { top: Int, under: Int }

pub data Evidence { stretches: List<Stretch>, overlaps: List<Overlap> }

// A route is a list of these.
pub data Step { stretch: Int, from: Spot, to: Spot }

// What can speak against one step.
pub type Clue =
  | toes                    // They point against the step.
  | stain(carried: Prints)  // The paws would have left other prints than these.
  | overlap(under: Int)     // The step lies on top of a stretch that hasn't been walked yet.

// What can be wrong with a whole route.
pub type Fault =
  | contradicts(Clue)
  | left_over(stretch: Int)  // The dog is asleep, and this stretch was never walked.

// `at` is the index of the step that a clue contradicts, or else the route's length.
pub data Objection { at: Int, fault: Fault }

pub fn Stretch.joins(self, one: Spot, other: Spot) -> Bool {
  claim result == [(@from, @to), (@to, @from)].has((one, other))

  (@from == one and @to == other) or (@from == other and @to == one)
}

// Where a route has got to.
pub fn end_of(route: [Step]) -> Spot {
  claim result == if route.is_empty() { Spot.doormat } else { route[route.size - 1].to }

  route.last()?.to else spots.start
}

pub fn has_walked(route: [Step], stretch: Int) -> Bool {
  claim result == any i in 0..route.size { route[i].stretch == stretch }

  route.any(step => step.stretch == stretch)
}

// The rules of the game, as a player would be told them.

pub spec fn is_on_tracks(evidence: Evidence, route: [Step]) -> Bool {
  every step in route { 0 <= step.stretch < evidence.stretches.size }
}

// One unbroken line from the doormat, along the tracks, that never uses a stretch twice.
pub spec fn is_stroke(evidence: Evidence, route: [Step]) -> Bool {
  every i, step in route {
    0 <= step.stretch < evidence.stretches.size
      and evidence.stretches[step.stretch].joins(step.from, step.to)
      and step.from == (if i == 0 { Spot.doormat } else { route[i - 1].to })
      and every earlier in 0..i { route[earlier].stretch != step.stretch }
  }
}

// What's on the paws after some steps.
pub spec fn arriving(evidence: Evidence, before: [Step]) -> Prints {
  if before.is_empty() {
    :plain
  } else {
    evidence.stretches[before[before.size - 1].stretch].prints
  }
}

// Whether a step agrees with every clue, coming after the steps in `before`.
pub spec fn agrees(evidence: Evidence, before: [Step], step: Step) -> Bool {
  stretch = evidence.stretches[step.stretch]
  (stretch.is_scuffed or stretch.from == step.from)
    and stretch.prints == paws.leaving(step.from, arriving(evidence, before))
    and every overlap in evidence.overlaps {
      if overlap.top == step.stretch {
        any earlier in before { earlier.stretch == overlap.under }
      }
    }
}

// Whether the first `count` steps of a route all agree with the clues.
pub spec fn agrees_up_to(evidence: Evidence, route: [Step], count: Int) -> Bool {
  every i in 0..count { agrees(evidence, route[..i], route[i]) }
}

pub spec fn is_solution(evidence: Evidence, route: [Step]) -> Bool {
  is_stroke(evidence, route)
    and agrees_up_to(evidence, route, route.size)
    and end_of(route) == :basket
    and every stretch in 0..evidence.stretches.size {
      any step in route { step.stretch == stretch }
    }
}

// Whether what an objection tells the player is true.
pub spec fn is_true_of(objection: Objection, evidence: Evidence, route: [Step]) -> Bool {
  at = objection.at
  match objection.fault {
    :left_over(stretch) =>
      at == route.size and 0 <= stretch < evidence.stretches.size and not has_walked(route, stretch)
    :contradicts(clue) =>
      0 <= at < route.size and speaks_against(clue, evidence, route[..at], route[at])
  }
}

spec fn speaks_against(clue: Clue, evidence: Evidence, before: [Step], step: Step) -> Bool {
  stretch = evidence.stretches[step.stretch]
  match clue {
    :toes => not stretch.is_scuffed and stretch.from != step.from
    :stain(carried) =>
      carried == paws.leaving(step.from, arriving(evidence, before)) and carried != stretch.prints
    :overlap(under) =>
      evidence.overlaps.has(Overlap { top: step.stretch, under }) and not has_walked(before, under)
  }
}

// The judge.

// The prints that a route ends with. The dog starts with clean paws.
pub fn last_prints(evidence: Evidence, route: [Step]) -> Prints {
  claim result == arriving(evidence, route)

  step = route.last() else return :plain
  evidence.stretches[step.stretch].prints
}

pub fn clue_against(evidence: Evidence, before: [Step], step: Step) -> Clue? {
  proved require is_on_tracks(evidence, before) and 0 <= step.stretch < evidence.stretches.size
  claim (result is none) == agrees(evidence, before, step)
  claim if result is some(clue) { speaks_against(clue, evidence, before, step) }

  stretch = evidence.stretches[step.stretch]
  if not stretch.is_scuffed and stretch.from != step.from { return :toes }

  carried = paws.leaving(step.from, last_prints(evidence, before))
  if stretch.prints != carried { return :stain(carried) }

  for overlap in evidence.overlaps {
    if overlap.top == step.stretch and not has_walked(before, overlap.under) {
      return :overlap(overlap.under)
    }
  }

  none
}

// The earliest step of a route, finished or not, that a clue contradicts.
pub fn first_misstep(evidence: Evidence, route: [Step]) -> Objection? {
  proved require is_on_tracks(evidence, route)
  claim (result is none) == agrees_up_to(evidence, route, route.size)
  claim if result is some(objection) {
    is_true_of(objection, evidence, route) and agrees_up_to(evidence, route, objection.at)
  }

  for at, step in route {
    if clue_against(evidence, route[..at], step) is some(clue) {
      return Objection { at, fault: :contradicts(clue) }
    }
  }

  none
}

// Judges a route that has reached the basket. It's accepted if there's no objection.
pub fn judge(evidence: Evidence, route: [Step]) -> Objection? {
  proved require is_stroke(evidence, route) and end_of(route) == spots.finish
  claim (result is none) == is_solution(evidence, route)
  claim if result is some(objection) {
    is_true_of(objection, evidence, route) and agrees_up_to(evidence, route, objection.at)
  }

  if first_misstep(evidence, route) is some(objection) { return objection }
  for stretch in 0..evidence.stretches.size {
    if not has_walked(route, stretch) {
      return Objection { at: route.size, fault: :left_over(stretch) }
    }
  }

  none
}

// These say that no harm comes of the rules above, without going through `agrees`.

// An accepted route never puts a track down before one that it lies on top of.
pub proof fn top_comes_later(evidence: Evidence, route: [Step], top: Int, under: Int) {
  require is_solution(evidence, route) and 0 <= top < route.size and 0 <= under < route.size
  require evidence.overlaps.has(Overlap { top: route[top].stretch, under: route[under].stretch })
  claim under < top
}

// An accepted route never has a stain that it didn't pick up. It left that very spill at most two
// steps earlier, and has passed no bath or other spill since.
pub proof fn stains_have_a_source(evidence: Evidence, route: [Step], at: Int) {
  require is_solution(evidence, route) and 0 <= at < route.size

  spec prints = evidence.stretches[route[at].stretch].prints
  spec source = at - (3 - paws.shade(prints))
  claim if prints is :stained(substance, _) {
    source >= 0
      and route[source].from.name == substance.name
      and every i in source + 1..=at { paws.is_ordinary(route[i].from) }
  }
}

// Nor does it lose a stain early. A spill marks three stretches, unless a bath or a spill comes
// first.
pub proof fn stains_last(evidence: Evidence, route: [Step], source: Int, at: Int) {
  require is_solution(evidence, route) and 0 <= source <= at < min(source + 3, route.size)
  require route[source].from is :mud | :flour | :paint
  require every i in source + 1..=at { paws.is_ordinary(route[i].from) }

  spec prints = evidence.stretches[route[at].stretch].prints
  claim paws.shade(prints) == 3 - (at - source)
  claim prints is :stained(substance, _) and substance.name == route[source].from.name
}

// Nobody is blamed for a step while they're still on the way to a solution.
pub proof fn blames_fairly(
  evidence: Evidence,
  route: [Step],
  objection: Objection,
  solution: [Step],
) {
  require is_stroke(evidence, route) and is_true_of(objection, evidence, route)
  require is_solution(evidence, solution)
  require 0 <= objection.at < min(route.size, solution.size)
  claim route[..objection.at + 1] != solution[..objection.at + 1]
}

// Turns a level and a number into a case to solve. The same pair always gives the same case.
import random { Rng }
import ./clues { Overlap, Step }
import ./curve { Curve }
import ./geometry { Point }
import ./levels { Level, Tally }
import ./mystery { Mystery, Walk }
import ./outlaw
import ./wander { Leg, Wanderer }

// After this many walks, the one that fits its level best will do.
const patience = 1000

pub type Number = Int where 1 <= it <= 999_999

pub table Dog | label: Str {
  biscuit     | "Biscuit"
  pepper      | "Pepper"
  waffles     | "Waffles"
  juniper     | "Juniper"
  mabel       | "Mabel"
}

pub data Crossing { top: Int, under: Int, point: Point }

pub type Case {
  pub readonly dog: Dog,
  pub readonly mystery: Mystery,
  pub readonly curves: List<Curve>,
  pub readonly crossings: List<Crossing>,
}
  // There's a curve for each of the mystery's stretches, and a crossing for each of its overlaps.
  claim @curves.size == @mystery.evidence.stretches.size
  claim @crossings.map(overlap_at) == @mystery.evidence.overlaps

fn overlap_at(crossing: Crossing) -> Overlap {
  Overlap { top: crossing.top, under: crossing.under }
}

// A step's curve, running the way that the step does.
pub fn Case.curve_of(self, step: Step) -> Curve {
  curve = @curves[step.stretch]
  if @mystery.evidence.stretches[step.stretch].from == step.from { curve } else { curve.reversed() }
}

pub fn generate(level: Level, number: Number) -> Case {
  claim if level == :outlaw { outlaw.meets_the_rules(result.mystery) }

  var search = Search {
    level,
    dog: Dog.all[(number - 1 + Int(level)) % Dog.all.size],
    rng: random.stream(number, Int(level)),
    wanderer: Wanderer(),
  }

  match level.goal {
    :near(wanted) => search.nearest_fit(wanted)
    :outlaw_rules => search.first_outlaw()
  }
}

type Search { level: Level, dog: Dog, rng: Rng, wanderer: Wanderer }

fn Search.nearest_fit(edit self, wanted: Tally) -> Case {
  var best: Case? = none, least_misfit = Int.max_value(), tries = 0
  loop {
    if (least_misfit == 0 or tries >= patience) and best is some(found) { return found }
    tries += 1
    found = @try_a_walk() else continue
    misfit = levels.misfit(found.mystery, wanted)
    if misfit < least_misfit {
      least_misfit = misfit
      best = found
    }
  }
}

// An Outlaw never settles for less, so this has no limit.
fn Search.first_outlaw(edit self) -> Case {
  claim outlaw.meets_the_rules(result.mystery)

  loop {
    if @try_a_walk() is some(found) and outlaw.qualifies(found.mystery) { return found }
  }
}

// It's none if the dog got stuck, or if its walk makes no mystery.
fn Search.try_a_walk(edit self) -> Case? {
  legs = try @wanderer.wander(edit @rng, @level.stretches)
  case_of(@dog, legs, pick_scuffs(edit @rng, @level))
}

// The first and last stretches are never scuffed, since their direction is no secret.
fn pick_scuffs(edit rng: Rng, level: Level) -> List<Int> {
  rng.sample(List.filled_by(level.stretches - 2, index => index + 1), level.scuffs)
}

fn case_of(dog: Dog, legs: [Leg], scuffs: [Int]) -> Case? {
  var walk = Walk(), crossings = List<Crossing>()
  for top, leg in legs {
    // allow(slow-guard): A leg treads on only a few others.
    walk.go(leg.lane.to, crossed: leg.treads.map(it => it.under), is_scuffed: scuffs.has(top))
    crossings.append(leg.treads.map(it => Crossing { top, under: it.under, point: it.point }))
  }

  Case { dog, mystery: try Mystery.of(walk), curves: legs.map(leg => leg.lane.curve), crossings }
}

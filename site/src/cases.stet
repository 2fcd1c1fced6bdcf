// Turns a level and a number into a case to solve. The same pair always gives the same case.
import random { Rng }
import ./clues { Overlap, Step }
import ./curve { Curve }
import ./geometry { Point }
import ./levels { Level }
import ./mystery { Mystery, Walk }
import ./outlaw
import ./wander { Leg, Wanderer }

// After this many walks, the one that fits its level best will do, unless it's for an Outlaw.
const patience = 1000

pub type Number = Int where 1 <= it <= 999_999

pub table Dog | label: Str {
  biscuit     | "Biscuit"
  pepper      | "Pepper"
  waffles     | "Waffles"
  juniper     | "Juniper"
  mabel       | "Mabel"
}

pub data Crossing { top: Int, under: Int, point: Point }

pub type Case {
  pub readonly dog: Dog,
  pub readonly mystery: Mystery,
  pub readonly curves: List<Curve>,
  pub readonly crossings: List<Crossing>,
}
  // There's a curve for each of the mystery's stretches, and a crossing for each of its overlaps.
  claim @curves.size == @mystery.evidence.stretches.size
  claim @crossings.map(overlap_at) == @mystery.evidence.overlaps

fn overlap_at(crossing: Crossing) -> Overlap {
  Overlap { top: crossing.top, under: crossing.under }
}

// A step's curve, running the way that the step does.
pub fn Case.curve_of(self, step: Step) -> Curve {
  curve = @curves[step.stretch]
  if @mystery.evidence.stretches[step.stretch].from == step.from { curve } else { curve.reversed() }
}

pub fn generate(level: Level, number: Number) -> Case {
  claim if level == :outlaw { outlaw.meets_the_rules(result.mystery) }

  dog = Dog.all[(number - 1 + Int(level)) % Dog.all.size]
  var rng = random.stream(number, Int(level)), wanderer = Wanderer()
  var best: Case? = none, least_misfit = Int.max_value(), tries = 0
  loop {
    if (least_misfit == 0 or tries >= patience) and best is some(found) { return found }
    tries += 1
    legs = wanderer.wander(edit rng, level.stretches) else continue
    found = case_of(dog, legs, pick_scuffs(edit rng, level)) else continue
    if level == :outlaw {
      if outlaw.qualifies(found.mystery) { return found } else { continue }
    }

    misfit = level.misfit(found.mystery)
    if misfit < least_misfit {
      least_misfit = misfit
      best = found
    }
  }
}

// The first and last stretches are never scuffed, since their direction is no secret.
fn pick_scuffs(edit rng: Rng, level: Level) -> List<Int> {
  rng.sample(List.filled_by(level.stretches - 2, index => index + 1), level.scuffs)
}

fn case_of(dog: Dog, legs: [Leg], scuffs: [Int]) -> Case? {
  var walk = Walk(), crossings = List<Crossing>()
  for top, leg in legs {
    // allow(slow-guard): A leg treads on only a few others.
    walk.go(leg.lane.to, crossed: leg.treads.map(it => it.under), is_scuffed: scuffs.has(top))
    crossings.append(leg.treads.map(it => Crossing { top, under: it.under, point: it.point }))
  }

  Case { dog, mystery: try Mystery.of(walk), curves: legs.map(leg => leg.lane.curve), crossings }
}

// How hard a mystery is, measured by the wrong turnings along its real walk.
import ./clues
import ./mystery { Mystery }
import ./solver

// The last three columns are how many wrong turnings of each kind a level asks for. The first
// level asks for no traps at all, so that each of its turnings can be chosen on the spot. An Outlaw
// isn't measured this way, since it has to meet the rules in outlaw.stet.
pub table Level | stretches: Int | scuffs: Int | stains: Int | overlaps: Int | traps: Int {
  puppy         | 11             | 0           | 1           | 1             | 0
  scamp         | 16             | 0           | 2           | 1             | 1
  rascal        | 20             | 0           | 2           | 2             | 2
  menace        | 23             | 6           | 3           | 2             | 3
  outlaw        | 22             | 20          | 0           | 0             | 0
}

// The wrong turnings that the toes don't give away, by what does. A trap is one that no clue speaks
// against until later, so a player has to look ahead.
pub data Turnings { stains: Int = 0, overlaps: Int = 0, traps: Int = 0 }

pub fn wrong_turnings(mystery: Mystery) -> Turnings {
  var turnings = Turnings {}
  for at in 0..mystery.real_walk.size {
    before = mystery.real_walk[..at]
    for step in solver.open_steps(mystery.evidence, before) {
      if step.to == :basket or mystery.solutions.any(it => it[..at + 1] == before + [step]) {
        continue
      }

      match clues.clue_against(mystery.evidence, before, step) {
        some(:stain(_)) => turnings.stains += 1
        some(:overlap(_)) => turnings.overlaps += 1
        some(_) => {}
        none => turnings.traps += 1
      }
    }
  }

  turnings
}

// How far a mystery is from what a level asks for, where 0 is a perfect fit. Every level also wants
// two stretches in five to be stained, and no more than two solutions.
pub fn Level.misfit(self, mystery: Mystery) -> Int {
  turnings = wrong_turnings(mystery)
  is_drab = mystery.evidence.stretches.count(it => it.prints != :plain) * 5 < @stretches * 2
  unwanted_traps = if self == :puppy { turnings.traps } else { 0 }
  max(@stains - turnings.stains, 0)
    + max(@overlaps - turnings.overlaps, 0)
    + max(@traps - turnings.traps, 0)
    + max(mystery.solutions.size - 2, 0)
    + 3 * unwanted_traps
    + (if is_drab { 1 } else { 0 })
}

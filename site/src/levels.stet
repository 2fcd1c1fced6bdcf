// How hard a mystery is, measured by the wrong turnings along its real walk.
import ./clues
import ./mystery { Mystery }
import ./solver

pub table Level | stretches: Int | scuffs: Int | goal: Goal {
  puppy         | 11             | 0           | :near(Tally { stains: 1, overlaps: 1, traps: 0 })
  scamp         | 16             | 0           | :near(Tally { stains: 2, overlaps: 1, traps: 1 })
  rascal        | 20             | 0           | :near(Tally { stains: 2, overlaps: 2, traps: 2 })
  menace        | 23             | 6           | :near(Tally { stains: 3, overlaps: 2, traps: 3 })
  outlaw        | 22             | 20          | :outlaw_rules
}

// What the generator looks for: at least so many wrong turnings of each kind, or as near to that as
// it can find, or else a mystery that meets the rules in outlaw.stet.
pub type Goal = near(Tally) | outlaw_rules

// Counts the wrong turnings that the toes don't give away, by what does. A trap is one that no clue
// speaks against until later, so a player has to look ahead.
pub data Tally { stains: Int = 0, overlaps: Int = 0, traps: Int = 0 }

pub fn tally_of(mystery: Mystery) -> Tally {
  var tally = Tally {}
  for at in 0..mystery.real_walk.size {
    before = mystery.real_walk[..at]
    for step in solver.open_steps(mystery.evidence, before) {
      if step.to == :basket or mystery.solutions.any(it => it[..at + 1] == before + [step]) {
        continue
      }

      match clues.clue_against(mystery.evidence, before, step) {
        some(:stain(_)) => tally.stains += 1
        some(:overlap(_)) => tally.overlaps += 1
        some(:toes) => {}
        none => tally.traps += 1
      }
    }
  }

  tally
}

// How far a mystery is from the tally that's wanted, where 0 is a perfect fit. A tally with no
// traps allows none, so that each turning can be chosen on the spot. A perfect fit also has two
// stretches in five stained, and no more than two solutions.
pub fn misfit(mystery: Mystery, wanted: Tally) -> Int {
  (found, stretches) = (tally_of(mystery), mystery.evidence.stretches)
  is_drab = stretches.count(it => it.prints != :plain) * 5 < stretches.size * 2
  unwanted_traps = if wanted.traps == 0 { found.traps } else { 0 }
  max(wanted.stains - found.stains, 0)
    + max(wanted.overlaps - found.overlaps, 0)
    + max(wanted.traps - found.traps, 0)
    + max(mystery.solutions.size - 2, 0)
    + 3 * unwanted_traps
    + (if is_drab { 1 } else { 0 })
}

// What the dog's paws carry, and so what its prints look like.
import ./spots { Spot }

pub type Substance = mud | flour | paint
pub type Strength = fresh | fading | faint

// The prints along one stretch of track.
pub type Prints = plain | stained(Substance, Strength)

pub table source_at(spot: Spot) -> Substance? {
  :mud   => :mud
  :flour => :flour
  :paint => :paint
  else   => none
}

// The prints that lead away from a spot, given those that led to it.
pub fn leaving(spot: Spot, arriving: Prints) -> Prints {
  // A spill covers whatever was on the paws, and the bath washes them.
  claim if spot == :mud { result == :stained(:mud, :fresh) }
  claim if spot == :flour { result == :stained(:flour, :fresh) }
  claim if spot == :paint { result == :stained(:paint, :fresh) }
  claim if spot == :bath { result == :plain }

  // Anywhere else a stain is one shade weaker, and never turns into another.
  claim if is_ordinary(spot) { shade(result) == max(shade(arriving) - 1, 0) }
  claim if is_ordinary(spot) and result is :stained(substance, _) {
    arriving is :stained(carried, _) and carried == substance
  }

  if source_at(spot) is some(substance) { return :stained(substance, :fresh) }
  if spot == :bath { return :plain }
  match arriving {
    :stained(substance, :fresh) => :stained(substance, :fading)
    :stained(substance, :fading) => :stained(substance, :faint)
    :stained(_, :faint) | :plain => :plain
  }
}

// Whether the dog can pass a spot without its paws being coated or washed.
pub spec fn is_ordinary(spot: Spot) -> Bool { spot is not :mud | :flour | :paint | :bath }

// How many stretches a stain has left to mark, counting this one.
pub spec fn shade(prints: Prints) -> Int {
  match prints {
    :stained(_, :fresh) => 3
    :stained(_, :fading) => 2
    :stained(_, :faint) => 1
    :plain => 0
  }
}

pub fn Prints.label(self) -> Text {
  match self {
    :plain => "clean"
    :stained(substance, strength) => "{strength.name} {substance.name}"
  }
}

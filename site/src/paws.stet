// What the dog's paws carry, and so what its prints look like.
import ./spots { Spot }

pub type Substance = mud | flour | paint
pub type Strength = fresh | fading | faint

// The prints along one stretch of track.
pub type Prints = plain | stained(Substance, Strength)

pub table source_at(spot: Spot) -> Substance? {
  :mud   => :mud
  :flour => :flour
  :paint => :paint
  else   => none
}

// The prints that lead away from a spot, given those that led to it.
pub fn leaving(spot: Spot, arriving: Prints) -> Prints {
  // A spill covers whatever was on the paws, and the bath washes them.
  claim if source_at(spot) is some(substance) { result == :stained(substance, :fresh) }
  claim if spot == :bath { result == :plain }

  // Anywhere else a stain is one shade weaker, and never turns into another.
  spec is_ordinary = source_at(spot) is none and spot != :bath
  claim if is_ordinary { shade(result) == max(shade(arriving) - 1, 0) }
  claim if is_ordinary and result is :stained(substance, _) { arriving.substance() == substance }

  if source_at(spot) is some(substance) { return :stained(substance, :fresh) }
  if spot == :bath { return :plain }
  match arriving {
    :stained(substance, :fresh) => :stained(substance, :fading)
    :stained(substance, :fading) => :stained(substance, :faint)
    :stained(_, :faint) | :plain => :plain
  }
}

// How many stretches a stain has left to mark, counting this one.
spec fn shade(prints: Prints) -> Int {
  match prints {
    :stained(_, :fresh) => 3
    :stained(_, :fading) => 2
    :stained(_, :faint) => 1
    :plain => 0
  }
}

pub fn Prints.substance(self) -> Substance? {
  if self is :stained(substance, _) { substance } else { none }
}

pub fn Prints.label(self) -> Text {
  match self {
    :plain => "clean"
    :stained(substance, strength) => "{strength.name} {substance.name}"
  }
}

import ./samples { bath_first, cake_first, mystery_by, second_on_first }

// The dog loops from the cat by the cake, and then by the bath, treading on the first loop.
fn traced(places: [Spot]) -> Attempt {
  var attempt = Attempt(mystery_by(cake_first, [second_on_first]))
  for spot in places { expect attempt.go(spot) }
  attempt
}

test "a tracing can't jump, or use a stretch again" {
  var attempt = traced([:cat])
  expect not attempt.go(:gnome) and not attempt.go(:doormat) and not attempt.go(:cat)
  attempt.rewind(0)
  expect attempt.here() == :doormat and attempt.go(:cat)
}

test "a tracing is judged only when it reaches the basket" {
  expect traced(bath_first[..7]).outcome() == :unfinished
  expect traced(bath_first).outcome()
    == :rejected(Objection { at: 2, fault: :contradicts(:overlap(2)) })
  expect traced(cake_first).outcome() == :solved(:cake_first)
}

test "a hint names the wrong turning, even before any clue speaks against it" {
  expect traced([:cat]).hint() is some(:onward(step, _))
    and step == Step { stretch: 1, from: :cat, to: :cake }
  expect traced([:cat, :bath]).hint() == :astray(1, :dead_end)
  expect traced(cake_first).hint() is none
}

test "a hint gives a reason against each wrong turning" {
  :onward(_, crossed_out) = traced([:cat]).hint() else panic("the tracing is right so far")
  expect crossed_out.map(it => (it.step.to, it.reason)) == [
    (:bowl, :contradicts(:toes)),
    (:bath, :dead_end),
    (:teddy, :contradicts(:toes)),
    (:basket, :early_nap),
  ]
}

test "nobody gets stuck short of the basket, and hints finish any tracing" (turnings: List<u8>) {
  var attempt = traced([])
  for turning in turnings {
    if attempt.here() == :basket { break }
    steps = attempt.open_steps()
    expect attempt.go(steps[Int(turning) % steps.size].to)
  }

  while attempt.hint() is some(hint) {
    match hint {
      :onward(step, _) => expect attempt.go(step.to)
      :astray(keep, _) => attempt.rewind(keep)
    }
  }

  expect attempt.outcome() == :solved(:cake_first)
}

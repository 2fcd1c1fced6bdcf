import ./samples { bath_first, cake_first, muddy_loops, route_by, two_loops }

fn judge_places(evidence: Evidence, places: [Spot]) -> Objection? {
  judge(evidence, route_by(evidence, places))
}

test "every route that fits the clues is accepted" {
  expect judge_places(two_loops([]), cake_first) is none
  expect judge_places(two_loops([]), bath_first) is none
}

test "the track on top has to come later" {
  evidence = two_loops([Overlap { top: 5, under: 2 }])
  expect judge_places(evidence, cake_first) is none
  expect judge_places(evidence, bath_first) == Objection { at: 2, fault: :contradicts(:overlap(2)) }
}

test "muddy paws can't leave clean prints" {
  expect judge_places(muddy_loops(), [Spot.mud] + cake_first) is none
  expect judge_places(muddy_loops(), [Spot.mud] + bath_first)
    == Objection { at: 2, fault: :contradicts(:stain(:stained(:mud, :fading))) }
}

test "a loop can be walked backward only if all of it is scuffed" {
  backward: List<Spot> = [:cat, :bowl, :cake, :cat, :bath, :teddy, :cat, :basket]
  var evidence = two_loops([])
  expect judge_places(evidence, backward) == Objection { at: 1, fault: :contradicts(:toes) }
  evidence.stretches[3].is_scuffed = true
  expect judge_places(evidence, backward) == Objection { at: 2, fault: :contradicts(:toes) }
  evidence.stretches[2].is_scuffed = true
  evidence.stretches[1].is_scuffed = true
  expect judge_places(evidence, backward) is none
}

test "a short cut to the basket leaves a stretch over" {
  expect judge_places(two_loops([]), [:cat, :basket]) == Objection { at: 2, fault: :left_over(1) }
}

test "of several mistakes, the earliest is shown" {
  evidence = two_loops([Overlap { top: 5, under: 2 }])
  expect judge_places(evidence, [:cat, :bath, :teddy, :cat, :bowl, :cake, :cat, :basket])
    == Objection { at: 2, fault: :contradicts(:overlap(2)) }
}

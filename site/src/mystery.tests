import ./samples { bath_first, cake_first, second_on_first, walk_by }

test "a walk leaves its stains and its overlaps" {
  evidence = walk_by([:flour, :cat, :bath, :mud, :ball, :basket], [second_on_first]).evidence
  expect evidence.stretches.map(it => it.prints.label())
    == ["clean", "fresh flour", "fading flour", "clean", "fresh mud", "fading mud"]
  expect evidence.overlaps == [Overlap { top: 5, under: 2 }]
}

test "the verdict is the real walk's" {
  expect Mystery.of(walk_by(cake_first, [second_on_first]))?.verdict == :cake_first
  expect Mystery.of(walk_by(bath_first, [second_on_first]))?.verdict == :bath_first
}

test "a walk is no mystery if its clues allow both verdicts" {
  expect Mystery.of(walk_by(cake_first, [])) is none
}

test "a walk is no mystery without one bath, one cake and a nap" {
  expect Mystery.of(walk_by([:cake, :bath, :basket], [])) is not none
  expect Mystery.of(walk_by([:cake, :basket], [])) is none
  expect Mystery.of(walk_by([:cake, :bath], [])) is none
  expect Mystery.of(walk_by([:bath, :cake, :cat, :bath, :basket], [])) is none
}

// The page would judge the first at its third step, and could offer only one of the second's twins.
test "a walk is no mystery if a player couldn't trace it" {
  expect Mystery.of(walk_by([:cake, :bath, :basket, :cat, :teddy, :basket], [])) is none
  expect Mystery.of(walk_by([:cake, :bath, :cat, :teddy, :cat, :basket], [])) is none
  expect Mystery.of(walk_by([:cake, :bath, :cat, :teddy, :ball, :cat, :basket], [])) is not none
}

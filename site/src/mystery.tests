import ./samples { bath_first, cake_first }

// In the samples' two loops, this makes the second loop tread on the first.
fn walk_by(places: [Spot], has_overlap: Bool) -> Walk {
  var walk = Walk()
  for index, spot in places {
    walk.go(spot, crossed: if has_overlap and index == 5 { [2] } else { List<Int>() })
  }

  walk
}

test "a walk leaves its stains and its overlaps" {
  evidence = walk_by([:flour, :cat, :bath, :mud, :ball, :basket], true).evidence
  expect evidence.stretches.map(it => it.prints.label())
    == ["clean", "fresh flour", "fading flour", "clean", "fresh mud", "fading mud"]
  expect evidence.overlaps == [Overlap { top: 5, under: 2 }]
}

test "the verdict is the real walk's" {
  expect Mystery.of(walk_by(cake_first, true))?.verdict == :cake_first
  expect Mystery.of(walk_by(bath_first, true))?.verdict == :bath_first
}

test "a walk is no mystery if its clues allow both verdicts" {
  expect Mystery.of(walk_by(cake_first, false)) is none
}

test "a walk is no mystery without one bath, one cake and a nap" {
  expect Mystery.of(walk_by([:cake, :bath, :basket], false)) is not none
  expect Mystery.of(walk_by([:cake, :basket], false)) is none
  expect Mystery.of(walk_by([:cake, :bath], false)) is none
  expect Mystery.of(walk_by([:bath, :cake, :cat, :bath, :basket], false)) is none
}

// The page would judge the first at its third step, and could offer only one of the second's twins.
test "a walk is no mystery if a player couldn't trace it" {
  expect Mystery.of(walk_by([:cake, :bath, :basket, :cat, :teddy, :basket], false)) is none
  expect Mystery.of(walk_by([:cake, :bath, :cat, :teddy, :cat, :basket], false)) is none
  expect Mystery.of(walk_by([:cake, :bath, :cat, :teddy, :ball, :cat, :basket], false)) is not none
}

test "a track's spots are in the order of the names that a player reads" {
  track = ends_of(Stretch { from: :bowl, to: :cat, prints: :plain })
  expect track == Ends { first: :cat, second: :bowl }
}

test "marks draw, reverse and erase an arrow, and leave the others alone" {
  (track, other) = (Ends { first: :mud, second: :slippers }, Ends { first: :cat, second: :mud })
  var arrows = List<Arrow>()
  mark(edit arrows, other)
  for tip in [some(Spot.mud), some(Spot.slippers), none, some(Spot.mud)] {
    mark(edit arrows, track)
    expect tip_of(arrows, track) == tip and tip_of(arrows, other) == Spot.cat
  }

  expect arrows.size == 2
}

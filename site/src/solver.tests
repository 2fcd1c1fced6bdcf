import ./clues { Overlap }
import ./samples { bath_first, cake_first, muddy_loops, route_by, two_loops }
import ./spots { Spot }

test "both orders of two loops are found, until a clue rules one out" {
  open = two_loops([])
  expect solutions(open) == [route_by(open, cake_first), route_by(open, bath_first)]
  expect solutions(two_loops([Overlap { top: 2, under: 5 }])) == [route_by(open, bath_first)]
  expect solutions(muddy_loops()) == [route_by(muddy_loops(), [Spot.mud] + cake_first)]
}

test "clues that contradict each other have no solution" {
  overlaps = [Overlap { top: 2, under: 5 }, Overlap { top: 4, under: 3 }]
  expect solutions(two_loops(overlaps)).is_empty()
}

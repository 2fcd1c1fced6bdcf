import ./mystery { Walk }
import ./spots { Spot }

// The dog loops from the cat by the cake, and then by the bath. `crossings` are (top, under).
fn two_loops(first: [Spot], crossings: [(Int, Int)]) -> Mystery {
  var walk = Walk()
  places: List<Spot> = [:cat, :cake, :bowl, :cat, :bath, :teddy, :cat, :basket]
  for index, spot in first + places {
    walk.go(spot, crossed: crossings.filter(it => it.0 == index).map(it => it.1))
  }

  Mystery.of(walk) else panic("the clues leave the verdict in doubt")
}

test "a wrong turning is counted by the clue that gives it away" {
  expect wrong_turnings(two_loops([:mud], [])) == Turnings { stains: 1 }
  expect wrong_turnings(two_loops([], [(4, 2)])) == Turnings { overlaps: 1 }
  expect wrong_turnings(two_loops([], [(5, 2)])) == Turnings { traps: 1 }
}

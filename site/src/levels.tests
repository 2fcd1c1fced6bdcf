import ./clues { Overlap }
import ./samples { cake_first, mystery_by, second_on_first }
import ./spots { Spot }

test "a wrong turning is counted by the clue that gives it away" {
  expect tally_of(mystery_by([Spot.mud] + cake_first, [])) == Tally { stains: 1 }
  expect tally_of(mystery_by(cake_first, [Overlap { top: 4, under: 2 }])) == Tally { overlaps: 1 }
  expect tally_of(mystery_by(cake_first, [second_on_first])) == Tally { traps: 1 }
}

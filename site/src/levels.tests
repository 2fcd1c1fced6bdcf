import ./clues { Overlap }
import ./samples { cake_first, mystery_by, second_on_first }
import ./spots { Spot }

test "a wrong turning is counted by the clue that gives it away" {
  expect wrong_turnings(mystery_by([Spot.mud] + cake_first, [])) == Turnings { stains: 1 }
  expect wrong_turnings(mystery_by(cake_first, [Overlap { top: 4, under: 2 }]))
    == Turnings { overlaps: 1 }
  expect wrong_turnings(mystery_by(cake_first, [second_on_first])) == Turnings { traps: 1 }
}

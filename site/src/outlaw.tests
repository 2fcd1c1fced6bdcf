import ./cases { Number }
import ./mystery { Walk }

// A Menace's walk, with all but its first and last stretches scuffed.
fn scuffed_menace(number: Number) -> Mystery {
  menace = cases.generate(:menace, number).mystery
  var walk = Walk()
  for at, step in menace.real_walk {
    crossed = menace.evidence.overlaps.filter(it => it.top == at).map(it => it.under)
    walk.go(step.to, crossed: crossed, is_scuffed: 0 < at < menace.real_walk.size - 1)
  }

  Mystery.of(walk) else panic("the clues leave the verdict in doubt")
}

fn told(route: [Step]) -> Text { route.map(step => step.to.label).join(", ") }

test "Menace 46 would do as an Outlaw, once it's scuffed" {
  set_time_limit(120s)
  found = scuffed_menace(46)
  expect qualifies(found) and not qualifies(cases.generate(:menace, 46).mystery)
  expect found.solutions.size == 1 and found.verdict == :cake_first
  expect told(found.real_walk[..9])
    == "laundry, paint, mud, flour, food bowl, cake, laundry, bath, food bowl"
  expect misled_without_stains(found).map(it => told(it[..6]))
    == "laundry, paint, mud, flour, food bowl, bath"
  expect misled_without_overlaps(found).map(it => told(it[..2])) == "laundry, bath"
  expect List.filled_by(23, at => at + 1).filter(step => finds_trap_at(found, step - 1))
    == [2, 4, 16]
}

test "a second solution, or a verdict that needs only one kind of clue, wouldn't do" {
  set_time_limit(120s)
  (one, twelve, twenty_four) = (scuffed_menace(1), scuffed_menace(12), scuffed_menace(24))
  expect one.solutions.size == 2 and not qualifies(one)
  expect misled_without_stains(twelve) is none and not qualifies(twelve)
  expect misled_without_overlaps(twenty_four) is none and not qualifies(twenty_four)
}

import test_tabs { css, open_tab }
import ./cases { Case, Number }
import ./mystery { Walk }
import ./playing { choose, heading, prize, total }
import ./spots { Spot }

// A Menace's walk, with all but its first and last stretches scuffed.
fn scuffed_menace(number: Number) -> Mystery {
  menace = cases.generate(:menace, number).mystery
  var walk = Walk()
  for at, step in menace.real_walk {
    crossed = menace.evidence.overlaps.filter(it => it.top == at).map(it => it.under)
    walk.go(step.to, crossed: crossed, is_scuffed: 0 < at < menace.real_walk.size - 1)
  }

  Mystery.of(walk) else panic("the clues leave the verdict in doubt")
}

fn told(route: [Step]) -> Text { route.map(step => step.to.label).join(", ") }

test "Menace 46 would do as an Outlaw, once it's scuffed" {
  set_time_limit(120s)
  found = scuffed_menace(46)
  expect qualifies(found) and not qualifies(cases.generate(:menace, 46).mystery)
  expect found.solutions.size == 1 and found.verdict == :cake_first
  expect told(found.real_walk[..9])
    == "laundry, paint, mud, flour, food bowl, cake, laundry, bath, food bowl"
  expect misled_without_stains(found).map(it => told(it[..6]))
    == "laundry, paint, mud, flour, food bowl, bath"
  expect misled_without_overlaps(found).map(it => told(it[..2])) == "laundry, bath"
  expect List.filled_by(23, at => at + 1).filter(step => finds_trap_at(found, step - 1))
    == [2, 4, 16]
}

test "a second solution, or a verdict that needs only one kind of clue, wouldn't do" {
  set_time_limit(120s)
  (one, twelve, twenty_four) = (scuffed_menace(1), scuffed_menace(12), scuffed_menace(24))
  expect one.solutions.size == 2 and not qualifies(one)
  expect misled_without_stains(twelve) is none and not qualifies(twelve)
  expect misled_without_overlaps(twenty_four) is none and not qualifies(twenty_four)
}

// A plain model of README.md's four rules, which shares no code with the judge or the check. A dog
// tries every way through the picture, with paws of its own.
type Ignored = nothing | stains | overlaps
data Rover { at: Spot = :doormat, used: List<Int> = [], seen: List<Spot> = [] }

// Where the dog can be a step later, without contradicting a clue.
fn ways_on(case: Case, dog: Rover, ignored: Ignored) -> List<Rover> {
  var prints = "clean"
  for steps_ago in reverse 0..min(3, dog.seen.size) {
    spot = dog.seen[dog.seen.size - 1 - steps_ago]
    if spot is :mud | :flour | :paint {
      prints = "{["fresh", "fading", "faint"][steps_ago]} {spot.name}"
    }

    if spot == :bath { prints = "clean" }
  }

  var ways = List<Rover>()
  for index, track in case.mystery.evidence.stretches {
    if track.from != dog.at and not (track.is_scuffed and track.to == dog.at) { continue }
    if dog.used.has(index) or (ignored != :stains and track.prints.label() != prints) { continue }
    is_too_soon = case.crossings.any(it => it.top == index and not dog.used.has(it.under))
    if is_too_soon and ignored != :overlaps { continue }
    at = if track.from == dog.at { track.to } else { track.from }
    ways.push(Rover { at, used: dog.used + [index], seen: dog.seen + [at] })
  }

  ways
}

// For each route that fits, whether it comes to the cake before the bath.
fn verdicts(case: Case, dog: Rover, ignored: Ignored) -> List<Bool> {
  if dog.at == :basket and dog.used.size == case.curves.size {
    return [dog.seen.first_where(it => it is :cake | :bath) == Spot.cake]
  }

  ways_on(case, dog, ignored).flat_map(next => verdicts(case, next, ignored))
}

fn is_outlaw_by_the_model(case: Case) -> Bool {
  [is_cake_first] = verdicts(case, Rover {}, :nothing) else return false
  var dog = Rover {}, steps_in_doubt = 0, toes = List<Int>()
  for at, step in case.mystery.real_walk {
    ways = ways_on(case, dog, :nothing)
    if ways.any(it => it.at != step.to and it.at != :basket) { steps_in_doubt += 1 }
    if not case.mystery.evidence.stretches[step.stretch].is_scuffed { toes.push(at) }
    dog = ways.first_where(it => it.at == step.to) else panic("the real walk fits")
  }

  case.curves.size >= 22
    and toes == [0, case.curves.size - 1]
    and steps_in_doubt >= 3
    and verdicts(case, Rover {}, :stains).has(not is_cake_first)
    and verdicts(case, Rover {}, :overlaps).has(not is_cake_first)
}

test "Outlaw 1 to 200 and 999999 each meet the four rules" {
  set_time_limit(10m)
  number: Number = each(List.filled_by(200, index => index + 1) + [999_999])
  expect is_outlaw_by_the_model(cases.generate(:outlaw, number))
}

test "an Outlaw is solved, rewarded and linked like any other case" with test_tabs {
  set_time_limit(5m)
  tab = open_tab("/?level=outlaw&case=1")
  expect tab.has_text(css(".legend"), "An Outlaw scuffs all but its first and last stretches")
  choose(tab, cases.generate(:outlaw, 1).mystery.real_walk.map(step => step.to.label))
  expect tab.count(css(".runner")) == 1 and prize(tab) == "3 bones earned"
  tab.click("Skip to the verdict")
  expect heading(tab) == "The cake fell before the bath" and tab.count(css(".aside")) == 0
  tab.visit("/?level=outlaw")
  expect tab.address() == "/?level=outlaw&case=2"
  expect total(tab) == "3 bones in all"
}

test "a link to an Outlaw gives the same case on every visit" with test_tabs {
  set_time_limit(120s)
  (tab, friend) =
    (open_tab("/?level=outlaw&case=6"), open_tab("/?level=outlaw&case=7", browser: "friend"))
  tab.click("Following case")
  for layer in 1..=22 {
    edge = css(".board .tracks > :nth-child({layer}) .edge")
    expect tab.attribute(edge, "d") == friend.attribute(edge, "d")
  }
}

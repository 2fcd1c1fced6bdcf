import crc
import random
import test_tabs { css, open_tab }
import ./attempt { Attempt }
import ./casebook { CaseId }
import ./clues { Overlap, Step }
import ./floor_plan { position }
import ./playing { store_tracing, traced }
import ./rebuttal { rebut }

test "a case's picture has just what its evidence has" {
  set_time_limit(120s)
  level = Level.all[each(0..5)]
  found = generate(level, each(1, 2, 77, 4096, 999_999))
  evidence = found.mystery.evidence
  expect evidence.stretches.size == level.stretches and found.curves.size == level.stretches
  expect evidence.stretches.count(it => it.is_scuffed) == level.scuffs
  expect found.crossings.map(it => Overlap { top: it.top, under: it.under }) == evidence.overlaps
  for index, stretch in evidence.stretches {
    curve = found.curves[index]
    expect curve.pose_at(0.0).point.distance_to(position(stretch.from)) < 0.01
    expect curve.pose_at(curve.length).point.distance_to(position(stretch.to)) < 0.01
    expect evidence.stretches.count(other => other.joins(stretch.from, stretch.to)) == 1
  }
}

fn misfit_for(level: Level, mystery: Mystery) -> Int {
  :near(wanted) = level.goal else panic("that level isn't measured by its turnings")
  levels.misfit(mystery, wanted)
}

test "the first cases of each level fit it, and either verdict comes up" {
  set_time_limit(120s)
  level = Level.all[each(0..5)]
  mysteries = List.filled_by(10, index => generate(level, index + 1).mystery)
  expect mysteries.all(it => if level == :outlaw {
    outlaw.qualifies(it)
  } else {
    misfit_for(level, it) == 0
  })

  expect 0 < mysteries.count(it => it.verdict == :cake_first) < 10
}

// Links and saved tracings name a case by its number, so a change here changes what they mean.
test "a number always gives the same case" {
  expect generate(:puppy, 1).mystery.real_walk.map(step => step.to)
    == [:teddy, :paint, :mud, :tulips, :teddy, :bath, :cake, :flour, :mud, :cat, :basket]
}

// A checksum of all that a player sees of a case: its dog, its clues, and where its tracks run.
fn fingerprint(case: Case) -> Text {
  var text = "{case.dog.label}"
  for index, stretch in case.mystery.evidence.stretches {
    text.add("; {stretch.from.name} {stretch.to.name} {stretch.prints.label()}")
    if stretch.is_scuffed { text.add(" scuffed") }
    curve = case.curves[index]
    for share in [0.25, 0.75] {
      point = curve.pose_at(curve.length * share).point
      text.add(" by {point.x.to_fixed(0)},{point.y.to_fixed(0)}")
    }
  }

  for overlap in case.mystery.evidence.overlaps { text.add("; {overlap.top} on {overlap.under}") }
  Int(crc.crc32(0, text)).hex(8)
}

// These are the cases that players already have. If one differs, mend the generator and not this.
table published(level: Level) -> Str {
  :puppy  => "8c2983b0 600bf047 a48f226f 7d1e7ad2 0e2df5f2 3588387c cb51616b a4493ebd"
  :scamp  => "a6869187 fd4670d0 951abbeb 7db6d352 198493d2 7ffabf59 3e7294bc 2ba54b64"
  :rascal => "c404a046 63642491 41f6c0b5 30273312 cdf9e692 7c9d013c f3331a09 1b5fed4c"
  :menace => "0199a4b3 d8dbe50b 1ce2e7f3 929d3a3c ff04fa8b 0e3641da b915ee0f 4646dcb6"
  :outlaw => "5e80ea14 b13c614b 4263e44b 7642e786 8dfc0130 1ff600ac 8490c371 79759bba"
}

test "every level's numbers give the cases that they always have" {
  set_time_limit(120s)
  level = Level.all[each(0..5)]
  numbers: List<Number> = [1, 2, 3, 4, 5, 100, 65_537, 999_999]
  expect numbers.map(number => fingerprint(generate(level, number))).join(" ") == published(level)
}

// Puppy 462 fits its level at the 958th try, and Menace 317 never does.
test "a case that takes nearly all of the generator's patience, or all of it, stays the same" {
  set_time_limit(120s)
  (late, nearest) = (generate(:puppy, 462), generate(:menace, 317))
  expect fingerprint(late) == "be2a4f45" and misfit_for(:puppy, late.mystery) == 0
  expect fingerprint(nearest) == "f175acb6" and misfit_for(:menace, nearest.mystery) == 1
}

// A plain model of the brief, which shares no code with the judge. A dog walks the route with paws
// of its own, and this gives the first step at which it would leave a different picture.
fn first_difference(case: Case, route: [Step]) -> Int? {
  var carried = "", steps_left = 0
  for at, step in route {
    if step.from is :mud | :flour | :paint { (carried, steps_left) = (step.from.name, 3) }
    if step.from == :bath { steps_left = 0 }
    left_behind = if steps_left == 0 {
      "clean"
    } else {
      "{["faint", "fading", "fresh"][steps_left - 1]} {carried}"
    }

    steps_left = max(steps_left - 1, 0)

    stretch = case.mystery.evidence.stretches[step.stretch]
    if stretch.prints.label() != left_behind { return at }
    if stretch.to != step.to and not stretch.is_scuffed { return at }
    for crossing in case.crossings {
      if crossing.top == step.stretch and route[..at].all(it => it.stretch != crossing.under) {
        return at
      }
    }
  }

  if route.size < case.curves.size { route.size } else { none }
}

// Follows a solution for a while, and then turns at random.
fn stray(case: Case, edit rng: Rng) -> Attempt {
  var attempt = Attempt(case.mystery)
  solution = rng.choice(case.mystery.solutions) else panic("there's no solution")
  for step in solution[..rng.below(solution.size)] { expect attempt.go(step.to) }
  while attempt.here() != :basket {
    step = rng.choice(attempt.open_steps()) else panic("the tracing is stuck")
    expect attempt.go(step.to)
  }

  attempt
}

test "routes through real cases are judged as a plain model judges them" {
  set_time_limit(120s)
  case = generate(Level.all[each(0..5)], each(5, 6, 7))
  var rng = random.new(1)
  for _ in 0..300 {
    attempt = stray(case, edit rng)
    match attempt.outcome() {
      :rejected(objection) => expect first_difference(case, attempt.route) == objection.at
      :solved(_) => expect first_difference(case, attempt.route) is none
      :unfinished => panic("the route has reached the basket")
    }
  }
}

test "whatever the route, a rejection speaks of the tracks at fault, and points at them" {
  set_time_limit(120s)
  case = generate(Level.all[each(0..5)], each(5, 6, 7))
  var rng = random.new(2)
  for _ in 0..100 {
    attempt = stray(case, edit rng)
    :rejected(objection) = attempt.outcome() else continue
    (route, at) = (attempt.route, objection.at)
    shown = rebut(case, route, objection)
    at_fault: List<Int> = match objection.fault {
      :contradicts(:toes) => [route[at].stretch]
      :contradicts(:stain(_)) => [route[at - 1].stretch, route[at].stretch]
      :contradicts(:overlap(under)) => [under, route[at].stretch]
      :left_over(stretch) => [stretch]
    }

    // So the ring is on the one track, at the spot where two join, or at their crossing.
    expect shown.stretches == at_fault
    expect at_fault.all(it => case.curves[it].distance_to(shown.focus) < 0.1)
    if route.get(at) is some(step) {
      expect shown.detail.starts_with("You went from the {step.from.label} to the {step.to.label}")
    }

    if objection.fault is :contradicts(:stain(carried)) {
      found = case.mystery.evidence.stretches[route[at].stretch].prints
      expect shown.detail.contains("along {found.label()} prints")
      expect shown.detail.ends_with("should be {carried.label()}.")
    }
  }
}

test "whatever the route, the page names the wrong turning just when it comes before the blame"
    with test_tabs {
  set_time_limit(120s)
  (case, tab) = (generate(:menace, 7), open_tab("/?level=menace&case=7"))
  var rng = random.new(3), gaps = Set<Int>()
  for _ in 0..40 {
    route = stray(case, edit rng).route
    at = first_difference(case, route) else continue
    blamed = if at == route.size { route.size } else { at + 1 }
    var wrong = 1
    while case.mystery.solutions.any(it => it[..wrong] == route[..wrong]) { wrong += 1 }
    gaps.add(blamed - wrong)

    store_tracing(tab, CaseId { level: :menace, number: 7 }, route.map(step => step.to))
    (from, to) = (route[wrong - 1].from.label, route[wrong - 1].to.label)
    sentence = "No route can be finished after step {wrong}, from the {from} to the {to}."
    said = tab.texts(css("[role=alert] p")).filter(it => it.starts_with("No route"))
    expect said == if wrong < blamed { [sentence] } else { List<Text>() }
    tab.click("Try again from the {from}")
    expect traced(tab) == wrong - 1
  }

  expect gaps.has(0) and gaps.has(1)
}

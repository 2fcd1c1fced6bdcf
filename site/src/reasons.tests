import ./cases { Case }
import ./levels { Level }
import ./rebuttal { rebut }
import ./samples { tracings_along }
import ./words { track_name, why_not }

// A plain model of the five reasons, which shares no code with the judge. It looks back along the
// route for the latest spill or bath.
fn model_reason(case: Case, before: [Step], step: Step) -> Text {
  stretches = case.mystery.evidence.stretches
  stretch = stretches[step.stretch]
  if stretch.to != step.to and not stretch.is_scuffed { return "The toes point the other way." }

  var left_behind: Text = "clean"
  for age, earlier in (before + [step]).reversed() {
    if age == 3 or earlier.from == :bath { break }
    if earlier.from is :mud | :flour | :paint {
      left_behind = "{["fresh", "fading", "faint"][age]} {earlier.from.name}"
      break
    }
  }

  if stretch.prints.label() != left_behind { return "The prints should be {left_behind}." }
  for crossing in case.crossings {
    if crossing.top == step.stretch and before.all(it => it.stretch != crossing.under) {
      return "It lies on {track_name(stretches[crossing.under])}, which has to come first."
    }
  }

  if step.to == :basket { "It isn't nap time yet." } else { "No clue yet, but it's a dead end." }
}

// Menace 6 and 7 and Rascal 11 have two solutions each.
test "at every turning of real cases, a hint says what a plain model says" {
  set_time_limit(120s)
  case = cases.generate(Level.all[each(0..5)], each(1, 6, 7, 11))
  (evidence, solutions) = (case.mystery.evidence, case.mystery.solutions)
  for attempt in solutions.flat_map(it => tracings_along(case.mystery, it)) {
    at = attempt.route.size
    right = solutions.filter(it => it[..at] == attempt.route).map(it => it[at])
    wrong = attempt.open_steps().filter(step => not right.has(step))
    :onward(onward, crossed_out) = attempt.hint() else panic("the tracing is right so far")
    expect onward == right[0]
    expect crossed_out.map(it => (it.step, why_not(evidence, it.reason)))
      == wrong.map(step => (step, model_reason(case, attempt.route, step)))

    // However far a player goes past a wrong turning, the reason against it stays the same.
    for step in wrong {
      var astray = copy attempt
      expect astray.go(step.to)
      while astray.here() != :basket {
        :astray(keep, reason) = astray.hint() else panic("the tracing is wrong")
        expect keep == at and why_not(evidence, reason) == model_reason(case, attempt.route, step)
        expect astray.go(astray.open_steps()[0].to)
      }
    }
  }
}

test "a turning that lies on several untraced tracks names the one that a rejection does" {
  set_time_limit(120s)
  case = cases.generate(:menace, 5)
  evidence = case.mystery.evidence
  var with_several = 0
  for attempt in case.mystery.solutions.flat_map(it => tracings_along(case.mystery, it)) {
    :onward(_, crossed_out) = attempt.hint() else panic("the tracing is right so far")
    for turning in crossed_out {
      :contradicts(:overlap(under)) = turning.reason else continue
      var astray = copy attempt
      expect astray.go(turning.step.to)
      while astray.here() != :basket { expect astray.go(astray.open_steps()[0].to) }
      :rejected(objection) = astray.outcome() else panic("the tracing is wrong")
      expect rebut(case, astray.route, objection).detail
        .contains(track_name(evidence.stretches[under]))

      beneath = evidence.overlaps.filter(it => it.top == turning.step.stretch)
      if beneath.count(it => not clues.has_walked(attempt.route, it.under)) > 1 {
        with_several += 1
      }
    }
  }

  expect with_several > 0
}

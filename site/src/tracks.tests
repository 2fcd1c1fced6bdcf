// A player has only the picture to go by, so these tests read the clues back from screenshots.
import test_tabs { BrowserTab, css, open_blank_tab }
import ./cases { Case, Crossing, Number }
import ./drawing { prints_of }
import ./floor_plan { position }
import ./levels { Level }
import ./photo { Photo, Screenshots }
import ./reading { has_edge, has_gap, ink_of, read_print }
import ./spots { Spot }

with test_tabs
with Screenshots = process("host/screenshots.mjs")

const sample_cases: List<(Level, Number)> = [
  (:puppy, 1), (:scamp, 1), (:rascal, 1), (:menace, 2), (:menace, 3), (:menace, 6), (:menace, 8),
]

fn open_case(level: Level, number: Int) -> BrowserTab {
  tab = open_blank_tab()
  tab.resize(1500, 950, pixel_ratio: 2.0)
  tab.visit("/?level={level.name}&case={number}")
  tab
}

// Whether nothing stands within `room` of a point: no spot or its name, and no "Start here".
fn is_in_the_open(point: Point, room: F64) -> Bool {
  flag = position(:doormat) - Point(0.0, 66.0)
  Spot.all.all(spot => position(spot).distance_to(point) > 58.0 + room)
    and ((point.x - flag.x).abs() > 56.0 + room or (point.y - flag.y).abs() > 15.0 + room)
}

fn look_of(stretch: Stretch) -> Text {
  "{stretch.prints.label()}, {if stretch.is_scuffed { "scuffed" } else { "toes ahead" }}"
}

// Every print that nothing covers has to show its clues, and so does at least one on each track.
fn expect_prints(tab: BrowserTab, board: Photo, case: Case, index: Int) {
  curve = case.curves[index]
  wanted = look_of(case.mystery.evidence.stretches[index])
  var readings = List<Text>()
  for print in prints_of(tab, ".board .tracks > :nth-child({index + 1})") {
    // The photo faces the way that the dog went, whichever way the markup turns the print.
    is_with_the_dog =
      print.heading.dot(curve.pose_at(curve.distance_along(print.point)).heading) > 0.0
    seen = read_print(
      board.from(print.point, print.heading * (if is_with_the_dog { 1.0 } else { -1.0 }))
    )
    is_trodden_on = case.curves[index + 1..].any(later => later.passes_within(print.point, 30.0))
    if is_in_the_open(print.point, 12.0) and not is_trodden_on { expect seen == wanted }
    readings.push(seen)
  }

  expect readings.has(wanted)
}

test "the sample cases have all ten kinds of print, both with toes and scuffed" {
  stretches = sample_cases.flat_map(
    ((level, number)) => cases.generate(level, number).mystery.evidence.stretches
  )
  expect Set.of(stretches.map(look_of)).size == 20
}

test "every print shows its stain, its strength and the way that the dog went" {
  set_time_limit(5m)
  (level, number) = each(sample_cases)
  (tab, case) = (open_case(level, number), cases.generate(level, number))
  board = Photo.of(tab, "prints-{level.name}-{number}", 2.0).inside(tab, ".board")
  for index in 0..level.stretches { expect_prints(tab, board, case, index) }
}

test "each spill is the color of the prints that it leaves" {
  set_time_limit(5m)
  tab = open_case(:puppy, 1)
  board = Photo.of(tab, "spills", 2.0).inside(tab, ".board")
  for spot in [Spot.mud, :flour, :paint] {
    expect ink_of(board.color_at(position(spot) - Point(32.0, 0.0))) == spot.name
  }
}

// How a track looks where another crosses it. The one on top keeps both of its edges and the gaps
// beside them. The other has lost its edges there, and has them again once it's clear.
fn read_crossing(board: Photo, case: Case, mine: Int, theirs: Int, point: Point) -> Text {
  (curve, other) = (case.curves[mine], case.curves[theirs])
  middle = curve.distance_along(point)
  var whole = 0, broken = 0, beyond = 0
  for offset in -45..=45 {
    pose = curve.pose_at(middle + F64(offset))
    track = board.from(pose.point, pose.heading)
    for side in [-1.0, 1.0] {
      place = pose.point + pose.heading.turned() * (15.0 * side)
      if not is_in_the_open(place, 2.0) or is_near_a_third(case, [mine, theirs], place) { continue }
      if other.passes_within(place, 15.0) {
        if has_edge(track, side) and has_gap(track, side) { whole += 1 } else { broken += 1 }
      } else if has_edge(track, side) and not other.passes_within(place, 20.0) {
        beyond += 1
      }
    }
  }

  if whole + broken < 20 or beyond == 0 { return "out of sight" }
  if broken == 0 { "on top" } else if broken > 2 * whole { "underneath" } else { "muddled" }
}

fn is_near_a_third(case: Case, pair: [Int], point: Point) -> Bool {
  for index, curve in case.curves {
    if index > min(pair[0], pair[1]) and not pair.has(index) and curve.passes_within(point, 20.0) {
      return true
    }
  }

  false
}

fn expect_crossing(board: Photo, case: Case, crossing: Crossing) {
  Crossing { top, under, point } = crossing
  expect read_crossing(board, case, top, under, point) == "on top"
  expect read_crossing(board, case, under, top, point) == "underneath"
}

test "at every crossing, the later track is plainly on top" {
  set_time_limit(5m)
  (level, number) = each(sample_cases)
  (tab, case) = (open_case(level, number), cases.generate(level, number))
  board = Photo.of(tab, "crossings-{level.name}-{number}", 2.0).inside(tab, ".board")
  expect not case.crossings.is_empty()
  for crossing in case.crossings { expect_crossing(board, case, crossing) }
}

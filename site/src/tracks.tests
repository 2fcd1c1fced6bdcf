// A player has only the picture to go by, so these tests read the clues back from screenshots.
import test_tabs { BrowserTab, css, open_blank_tab }
import ./casebook { CaseId }
import ./cases { Case, Crossing, Number }
import ./drawing { prints_of }
import ./floor_plan { position }
import ./gait { footfalls }
import ./levels { Level }
import ./photo { Color, Photo, Screenshots }
import ./playing { choose, store_tracing }
import ./pointing { in_view_box, is_turned }
import ./reading { has_edge, has_gap, ink_of, read_print }
import ./spots { Spot }

with test_tabs
with Screenshots = process("host/screenshots.mjs")

const sample_cases: List<(Level, Number)> = [
  (:puppy, 1), (:scamp, 1), (:rascal, 1), (:menace, 2), (:menace, 3), (:menace, 6), (:menace, 8),
]

fn open_case(level: Level, number: Int) -> BrowserTab {
  tab = open_blank_tab()
  tab.resize(1500, 950, pixel_ratio: 2.0)
  tab.visit("/?level={level.name}&case={number}")
  tab
}

// The board in the floor plan's units, even if it's turned.
fn photo_of_plan(tab: BrowserTab, name: Str, pixel_ratio: F64) -> Photo {
  origin = in_view_box(tab, Point {})
  ahead = in_view_box(tab, Point(1.0, 0.0)) - origin
  Photo.of(tab, name, pixel_ratio).inside(tab, ".board").from(origin, ahead)
}

// Whether nothing stands within `room` of a point: no spot or its name.
fn is_in_the_open(point: Point, room: F64) -> Bool {
  Spot.all.all(spot => position(spot).distance_to(point) > 58.0 + room)
}

fn look_of(stretch: Stretch) -> Text {
  "{stretch.prints.label()}, {if stretch.is_scuffed { "scuffed" } else { "toes ahead" }}"
}

// Every print that nothing covers has to show its clues, and so does at least one on each track.
fn expect_prints(tab: BrowserTab, board: Photo, case: Case, index: Int) {
  curve = case.curves[index]
  wanted = look_of(case.mystery.evidence.stretches[index])
  var readings = List<Text>()
  for print in prints_of(tab, ".board .tracks > :nth-child({index + 1})") {
    // The photo faces the way that the dog went, whichever way the markup turns the print.
    is_with_the_dog =
      print.heading.dot(curve.pose_at(curve.distance_along(print.point)).heading) > 0.0
    seen = read_print(
      board.from(print.point, print.heading * (if is_with_the_dog { 1.0 } else { -1.0 }))
    )
    is_trodden_on = case.curves[index + 1..].any(later => later.passes_within(print.point, 30.0))
    if is_in_the_open(print.point, 12.0) and not is_trodden_on { expect seen == wanted }
    readings.push(seen)
  }

  expect readings.has(wanted)
}

test "the sample cases have all ten kinds of print, both with toes and scuffed" {
  stretches = sample_cases.flat_map(
    ((level, number)) => cases.generate(level, number).mystery.evidence.stretches
  )
  expect Set.of(stretches.map(look_of)).size == 20
}

test "every print shows its stain, its strength and the way that the dog went" {
  set_time_limit(5m)
  (level, number) = each(sample_cases)
  (tab, case) = (open_case(level, number), cases.generate(level, number))
  board = Photo.of(tab, "prints-{level.name}-{number}", 2.0).inside(tab, ".board")
  for index in 0..level.stretches { expect_prints(tab, board, case, index) }
}

test "each spill is the color of the prints that it leaves, and tints the floor between them" {
  set_time_limit(5m)
  tab = open_case(:puppy, 1)
  board = Photo.of(tab, "spills", 2.0).inside(tab, ".board")
  for spot in [Spot.mud, :flour, :paint] {
    expect ink_of(board.color_at(position(spot) - Point(32.0, 0.0))) == spot.name
  }

  // These are a little inside a fresh track's edge, and the floor just outside it.
  curves = cases.generate(:puppy, 1).curves
  [paint, mud, flour] = [2, 3, 8].map(index => {
    print = footfalls(curves[index])[2]
    pose = curves[index].pose_at(curves[index].distance_along(print.point))
    track = board.from(pose.point, pose.heading)
    side = if (print.point - pose.point).dot(pose.heading.turned()) > 0.0 { -1.0 } else { 1.0 }
    (track.color_at(Point(0.0, 11.0 * side)), track.color_at(Point(0.0, 16.3 * side)))
  }) else panic("there are three")

  expect paint.0.b > paint.1.b + 40
  expect mud.0.brightness() < mud.1.brightness() - 25
  expect flour.0.brightness() > flour.1.brightness() + 25
}

// How a track looks where another crosses it. The one on top keeps both of its edges all the way
// across, and the gaps beside them. The other's edges stop at those gaps, and go on beyond them.
fn read_crossing(board: Photo, case: Case, mine: Int, theirs: Int, point: Point) -> Text {
  (curve, other) = (case.curves[mine], case.curves[theirs])
  middle = curve.distance_along(point)
  var across = List<Bool>(), in_gaps = List<Bool>(), beyond = List<Bool>()
  for offset in -45..=45 {
    pose = curve.pose_at(middle + F64(offset))
    track = board.from(pose.point, pose.heading)
    for side in [-1.0, 1.0] {
      edge = pose.point + pose.heading.turned() * (13.8 * side)
      if not is_in_the_open(edge, 3.0) or is_near_a_third(case, [mine, theirs], edge) { continue }
      distance = other.distance_to(edge)
      if distance < 15.0 { across.push(has_edge(track, side) and has_gap(track, side)) }
      if 15.6 < distance < 16.9 { in_gaps.push(has_edge(track, side)) }
      if 20.0 < distance < 26.0 { beyond.push(has_edge(track, side)) }
    }
  }

  if across.size < 20 or in_gaps.is_empty() or beyond.is_empty() { return "out of sight" }
  if beyond.has(false) { return "edgeless" }
  if not across.has(false) and not in_gaps.has(false) { return "on top" }
  if across.has(false) and not in_gaps.has(true) { "underneath" } else { "muddled" }
}

fn is_near_a_third(case: Case, pair: [Int], point: Point) -> Bool {
  for index, curve in case.curves {
    if index > min(pair[0], pair[1]) and not pair.has(index) and curve.passes_within(point, 21.0) {
      return true
    }
  }

  false
}

fn expect_crossing(board: Photo, case: Case, crossing: Crossing) {
  Crossing { top, under, point } = crossing
  expect read_crossing(board, case, top, under, point) == "on top"
  expect read_crossing(board, case, under, top, point) == "underneath"
}

test "at every crossing, the later track is plainly on top" {
  set_time_limit(5m)
  (level, number) = each(sample_cases)
  (tab, case) = (open_case(level, number), cases.generate(level, number))
  board = Photo.of(tab, "crossings-{level.name}-{number}", 2.0).inside(tab, ".board")
  expect not case.crossings.is_empty()
  for crossing in case.crossings { expect_crossing(board, case, crossing) }
}

test "the clues that are left can still be read beside the yarn, in dark mode too" {
  set_time_limit(5m)
  (tab, case) = (open_case(:scamp, 1), cases.generate(:scamp, 1))
  tab.set_dark_mode(true)
  choose(tab, case.mystery.real_walk[..8].map(step => step.to.label))
  tab.hover("Undo")
  board = Photo.of(tab, "halfway", 2.0).inside(tab, ".board")
  for index in 8..16 { expect_prints(tab, board, case, index) }
  expect case.crossings.any(it => it.under < 8 <= it.top)
  for crossing in case.crossings { expect_crossing(board, case, crossing) }
}

test "the clues are the same on a phone, where the board is turned" {
  set_time_limit(5m)
  (tab, case) = (open_case(:puppy, 1), cases.generate(:puppy, 1))
  tab.resize(390, 844, pixel_ratio: 4.0)
  tab.click("To the teddy")
  tab.click("To the paint")
  expect is_turned(tab)
  board = photo_of_plan(tab, "phone", 4.0)
  for index in 2..11 { expect_prints(tab, board, case, index) }
  for crossing in case.crossings { expect_crossing(board, case, crossing) }
}

test "a rejection shows the crossing that it speaks of, both in the spotlight and close up" {
  set_time_limit(5m)
  (tab, case) = (open_case(:puppy, 1), cases.generate(:puppy, 1))
  choose(tab, ["teddy", "paint", "mud", "cat", "basket"])
  crossing = case.crossings.first_where(it => it.top == 9 and it.under == 4)
    else panic("the tracks don't cross")
  window = Photo.of(tab, "rejection", 2.0)
  for svg in [".board", ".close-up"] { expect_crossing(window.inside(tab, svg), case, crossing) }
}

// The right-hand print of a swatch, or the left-hand one if that has been turned round.
fn read_swatch(swatch: Photo, turn: F64 = 1.0) -> Text {
  read_print(swatch.from(Point(12.0, 3.0) * turn, Point(1.0, 0.0)))
}

test "the legend's samples look like their captions, and a stain tints the floor less as it fades" {
  set_time_limit(5m)
  tab = open_case(:puppy, 1)
  window = Photo.of(tab, "legend", 2.0)
  shades = [1, 2, 3, 4].map(nth => window.inside(tab, ".stains figure:nth-child({nth}) svg"))
  expect shades.map(it => read_swatch(it).replace(", toes ahead", ""))
    == ["fresh paint", "fading paint", "faint paint", "clean"]
  blues = shades.map(it => it.color_at(Point(0.0, 12.0)).b)
  for index in 1..4 { expect blues[index] < blues[index - 1] - 10 }

  shapes =
    [1, 2].map(nth => window.inside(tab, ".legend article:last-child figure:nth-child({nth}) svg"))
  expect shapes.map(it => read_swatch(it)) == ["clean, toes ahead", "clean, scuffed"]
}

test "the notebook's swatches show each turning's prints, pointing the way that they do from here" {
  set_time_limit(5m)
  tab = open_case(:puppy, 1)
  choose(tab, ["teddy", "paint", "mud"])
  window = Photo.of(tab, "turnings", 2.0)
  expect read_swatch(window.inside(tab, ".arrival svg")) == "fresh paint, toes ahead"
  rows = [1, 2, 3].map(row => window.inside(tab, ".choices li:nth-child({row}) svg"))
  expect read_swatch(rows[0]) == "fresh mud, toes ahead"
  expect read_swatch(rows[1], turn: -1.0) == "fresh flour, toes behind"
  expect read_swatch(rows[2]) == "fresh mud, toes ahead"
}

test "a scuff looks the same from either end" {
  set_time_limit(5m)
  tab = open_case(:puppy, 1)
  swatch =
    Photo.of(tab, "scuff", 2.0).inside(tab, ".legend article:last-child figure:last-child svg")
  scuff = swatch.from(Point(12.0, 3.0), Point(1.0, 0.0))
  var marks = List<Point>()
  for x in -24..=24 {
    for y in -22..=22 {
      point = Point(F64(x), F64(y)) / 2.0
      if scuff.color_at(point).brightness() < 135 { marks.push(point) }
    }
  }

  expect marks.size > 200
  expect marks.all(mark => marks.any(other => (mark + other).length() < 1.2))
}

fn is_yellow(color: Color) -> Bool { color.r > 240 and color.g > 200 and color.b < 70 }

// Outlaw 46 has a track so crowded that its arrow is smaller.
test "every arrow is plain to see, beside the yarn and on a phone, and the clues can still be read" {
  set_time_limit(10m)
  (number, is_phone) = each((2, false), (46, true))
  (tab, case) = (open_case(:outlaw, number), cases.generate(:outlaw, number))
  places = case.mystery.real_walk[..6].map(step => step.to)
  scuffs = case.mystery.evidence.stretches.filter(it => it.is_scuffed)
  store_tracing(tab, CaseId { level: :outlaw, number }, places, arrows: scuffs)
  if is_phone { tab.resize(390, 844, pixel_ratio: 4.0) }
  expect is_turned(tab) == is_phone
  board = photo_of_plan(tab, "arrows-{number}", if is_phone { 4.0 } else { 2.0 })

  expect tab.count(css(".arrow")) == 20
  for index in 0..20 {
    pose = drawing.arrow_of(tab, index)
    arrow = board.from(pose.point, pose.heading)
    inside = [Point(-17.0, 0.0), Point {}, Point(14.0, 0.0), Point(5.5, 7.0), Point(5.5, -7.0)]
    expect inside.all(it => is_yellow(arrow.color_at(it)))
    expect [7.0, -7.0].all(side => not is_yellow(arrow.color_at(Point(-5.5, side))))
    expect [5.0, -5.0].all(side => arrow.color_at(Point(-10.0, side)).brightness() < 40)
  }

  for crossing in case.crossings { expect_crossing(board, case, crossing) }
  for index in 6..22 {
    readings = footfalls(case.curves[index]).map(it => read_print(board.from(it.point, it.heading)))
    expect readings.has(look_of(case.mystery.evidence.stretches[index]))
  }
}

// A player has only the picture to go by, so these tests read the clues back from screenshots.
import test_tabs { BrowserTab, css, open_blank_tab }
import ./cases { Case, Number }
import ./drawing { prints_of }
import ./floor_plan { position }
import ./levels { Level }
import ./photo { Photo, Screenshots }
import ./reading { ink_of, read_print }
import ./spots { Spot }

with test_tabs
with Screenshots = process("host/screenshots.mjs")

const sample_cases: List<(Level, Number)> = [
  (:puppy, 1), (:scamp, 1), (:rascal, 1), (:menace, 2), (:menace, 3), (:menace, 6), (:menace, 8),
]

fn open_case(level: Level, number: Int) -> BrowserTab {
  tab = open_blank_tab()
  tab.resize(1500, 950, pixel_ratio: 2.0)
  tab.visit("/?level={level.name}&case={number}")
  tab
}

// Whether nothing stands within `room` of a point: no spot or its name, and no "Start here".
fn is_in_the_open(point: Point, room: F64) -> Bool {
  flag = position(:doormat) - Point(0.0, 66.0)
  Spot.all.all(spot => position(spot).distance_to(point) > 58.0 + room)
    and ((point.x - flag.x).abs() > 56.0 + room or (point.y - flag.y).abs() > 15.0 + room)
}

fn look_of(stretch: Stretch) -> Text {
  "{stretch.prints.label()}, {if stretch.is_scuffed { "scuffed" } else { "toes ahead" }}"
}

// Every print that nothing covers has to show its clues, and so does at least one on each track.
fn expect_prints(tab: BrowserTab, board: Photo, case: Case, index: Int) {
  curve = case.curves[index]
  wanted = look_of(case.mystery.evidence.stretches[index])
  var readings = List<Text>()
  for print in prints_of(tab, ".board .tracks > :nth-child({index + 1})") {
    // The photo faces the way that the dog went, whichever way the markup turns the print.
    is_with_the_dog =
      print.heading.dot(curve.pose_at(curve.distance_along(print.point)).heading) > 0.0
    seen = read_print(
      board.from(print.point, print.heading * (if is_with_the_dog { 1.0 } else { -1.0 }))
    )
    is_trodden_on = case.curves[index + 1..].any(later => later.passes_within(print.point, 30.0))
    if is_in_the_open(print.point, 12.0) and not is_trodden_on { expect seen == wanted }
    readings.push(seen)
  }

  expect readings.has(wanted)
}

test "the sample cases have all ten kinds of print, both with toes and scuffed" {
  stretches = sample_cases.flat_map(
    ((level, number)) => cases.generate(level, number).mystery.evidence.stretches
  )
  expect Set.of(stretches.map(look_of)).size == 20
}

test "every print shows its stain, its strength and the way that the dog went" {
  set_time_limit(5m)
  (level, number) = each(sample_cases)
  (tab, case) = (open_case(level, number), cases.generate(level, number))
  board = Photo.of(tab, "prints-{level.name}-{number}", 2.0).inside(tab, ".board")
  for index in 0..level.stretches { expect_prints(tab, board, case, index) }
}

test "each spill is the color of the prints that it leaves" {
  set_time_limit(5m)
  tab = open_case(:puppy, 1)
  board = Photo.of(tab, "spills", 2.0).inside(tab, ".board")
  for spot in [Spot.mud, :flour, :paint] {
    expect ink_of(board.color_at(position(spot) - Point(32.0, 0.0))) == spot.name
  }
}

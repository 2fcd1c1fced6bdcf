import test_tabs { BrowserTab, becomes_true, css, open_tab }
import ./cases { Case }
import ./clues { Step }
import ./curve { Curve }
import ./drawing { prints_of, stain_of }
import ./floor_plan { position }
import ./levels { Level }
import ./playing { choose }
import ./spots { Spot }
import ./tracks { coordinates }

with test_tabs

// Reads back a track from the drawing, counting from the bottom one up.
fn drawn_track(tab: BrowserTab, layer: Int) -> Text {
  track = ".board .tracks > :nth-child({layer + 1})"
  path = tab.attribute(css("{track} .edge"), "d") else ""
  ends = Spot.all.filter(spot => path.contains(coordinates(position(spot))))
  "{ends.map(spot => spot.name).join("-")} {stain_of(tab, track)}".trim()
}

test "each track is drawn with its stain, and over the ones that came before it" {
  tab = open_tab("/")
  expect tab.count(css(".board .tracks > *")) == 11
  expect List.filled_by(11, layer => drawn_track(tab, layer)) == [
    "doormat-teddy",
    "paint-teddy",
    "mud-paint fresh paint",
    "mud-tulips fresh mud",
    "teddy-tulips fading mud",
    "bath-teddy faint mud",
    "cake-bath",
    "cake-flour",
    "flour-mud fresh flour",
    "mud-cat fresh mud",
    "basket-cat fading mud",
  ]
}

test "the toes point the way that the dog went" {
  tab = open_tab("/")

  // From the paint to the mud is almost straight up the picture.
  transform = tab.attribute(css(".board .tracks > :nth-child(3) use:nth-of-type(4)"), "transform")
  (_, some(angle)) = (transform else "").cut_text("rotate(") else panic("the print isn't turned")
  expect -110 < (angle.replace(")", "").to_int() else 0) < -70
}

test "a scuffed track has no toes to give its direction away" {
  tab = open_tab("/?level=menace&case=1")
  expect tab.count(css(".board .prints:has([href='#scuff'])")) == 6
  expect tab.count(css(".board .prints:has([href='#paw'])")) == 17
}

// The layers under `parent` have to be these steps, from the bottom up.
fn expect_layers(tab: BrowserTab, parent: Str, case: Case, route: [Step]) {
  for layer, step in route {
    track = "{parent} > :nth-child({layer + 1} of .prints)"
    stretch = case.mystery.evidence.stretches[step.stretch]
    curve = case.curve_of(step)
    expect stain_of(tab, track) == stretch.prints.label().replace("clean", "")
    for part in ["edge", "smear"] {
      expect runs_along(tab.attribute(css("{track} .{part}"), "d") else "", curve)
    }

    prints = prints_of(tab, track)
    shape = if stretch.is_scuffed { "#scuff" } else { "#paw" }
    expect tab.count(css("{track} use[href='{shape}']")) == prints.size

    // The prints run from one spot to the other, and each points the way that the dog was going.
    var reached = 30.0
    for print in prints {
      along = curve.distance_along(print.point)
      expect 0.0 < along - reached < 45.0
      beneath = curve.segments.filter(segment => segment.distance_to(print.point) < 4.0)
      expect beneath.any(segment => segment.direction().distance_to(print.heading) < 0.01)
      reached = along
    }

    expect curve.length - reached < 52.0
  }
}

fn runs_along(path: Str, curve: Curve) -> Bool {
  points = path.replace("M", "").split('L').list().map(drawing.point_in)
  points.size == curve.segments.size + 1
    and points[0].distance_to(curve.segments[0].from) < 0.1
    and curve.segments.all(segment => points.any(it => it.distance_to(segment.to) < 0.1))
}

test "at every level, every layer and every print is drawn as the dog left it" {
  set_time_limit(120s)
  (level, number) = (Level.all[each(0..5)], each(1, 2, 999_999))
  tab = open_tab("/?level={level.name}&case={number}")
  case = cases.generate(level, number)
  expect tab.count(css(".board .prints")) == level.stretches
  expect_layers(tab, ".board .tracks", case, case.mystery.real_walk)
}

test "a rejection's close-up has the same tracks as the board" {
  set_time_limit(120s)
  tab = open_tab("/?level=menace&case=1")
  choose(tab, ["flour", "basket"])
  case = cases.generate(:menace, 1)
  expect tab.count(css(".close-up .prints")) == 23
  expect_layers(tab, ".close-up > g", case, case.mystery.real_walk)
}

test "a replay lays the player's own route, with each track's stain and toes" {
  set_time_limit(120s)
  case = cases.generate(:menace, 7)
  route = case.mystery.solutions.first_where(it => it != case.mystery.real_walk)
    else panic("this case has two solutions")
  tab = open_tab("/?level=menace&case=7")
  tab.set_frame_rate(4)
  choose(tab, route.map(step => step.to.label))

  // The dog has paused just short of the basket, so every track is whole but the last.
  expect becomes_true(60s, () => tab.count(css(".diary li")) == route.size)
  expect tab.count(css(".runner")) == 1 and tab.count(css(".board .prints")) == route.size
  expect_layers(tab, ".board .tracks", case, route[..route.size - 1])
}

import test_tabs { BrowserTab, css, open_tab, wait }
import ./casebook { CaseId }
import ./cases { Case }
import ./clues { Step }
import ./floor_plan { position }
import ./gait
import ./geometry { Point }
import ./levels { Level }
import ./playing { choose, heading, prize, puppy_1, store_tracing, traced }
import ./pointing {
  Hand, along, at_pixel, board, draw, finger_drag, is_turned, mouse_drag, on_the_plan, open_for,
  open_touch_screen, pinch, point_at, press_and_drag, scroll_to_top, slide_to, tap, tap_along,
  touch, track_between,
}
import ./spots { Spot }

with test_tabs

test "one stroke along the prints solves a case" {
  set_time_limit(120s)
  tab = open_tab("/")
  press_and_drag(tab, [:doormat])
  for curve in cases.generate(:puppy, 1).curves {
    for share in [0.3, 0.7, 1.0] { point_at(tab, curve.pose_at(curve.length * share).point) }
  }

  point_at(tab, position(:cat))
  tab.pointer_up()
  expect tab.is_visible("11 of 11 stretches traced")
}

test "dragging back unwinds the yarn, and a spot with no track from here is passed over" {
  set_time_limit(120s)
  tab = open_tab("/")
  press_and_drag(tab, [:doormat, :teddy, :paint, :gnome, :mud])
  expect heading(tab) == "At the mud"
  point_at(tab, position(:paint))
  tab.pointer_up()
  point_at(tab, position(:mud))
  expect heading(tab) == "At the paint" and traced(tab) == 2
}

test "letting go finishes a track only past its middle" {
  set_time_limit(120s)
  tab = open_tab("/")
  press_and_drag(tab, [:doormat])
  point_at(tab, along(0, 0.4))
  expect tab.count(css(".lead")) == 1
  tab.pointer_up()
  expect traced(tab) == 0 and tab.count(css(".lead")) == 0

  press_and_drag(tab, [:doormat])
  point_at(tab, along(0, 0.6))
  tab.pointer_up()
  expect heading(tab) == "At the teddy"
}

test "a tap on a track or its far end traces it, and a tap anywhere else says where to go on" {
  set_time_limit(120s)
  tab = open_tab("/")
  tap(tab, along(0, 0.2))
  tap(tab, position(:paint))
  expect heading(tab) == "At the paint" and tab.count(css(".flag")) == 0
  tap(tab, along(7, 0.5))
  expect traced(tab) == 2 and tab.texts(css(".flag")) == ["Go on from here"]
  wait(3s)
  expect tab.count(css(".flag")) == 0
}

test "a rejection stays until the yarn is picked up where it stops" {
  set_time_limit(120s)
  tab = open_tab("/")
  press_and_drag(tab, [:doormat, :teddy, :paint, :mud, :cat, :basket, :cat])
  tab.pointer_up()
  tap(tab, position(:cat))
  expect heading(tab) == "That track came later"
  press_and_drag(tab, [:mud, :tulips])
  expect heading(tab) == "At the tulips" and traced(tab) == 4
}

test "an interrupted touch keeps its whole stretches, and drops the one in hand" {
  set_time_limit(120s)
  tab = open_touch_screen("/")
  touch(tab, position(:teddy))
  slide_to(tab, along(1, 0.7))
  expect tab.count(css(".lead")) == 1
  tab.cancel_touch()
  expect traced(tab) == 1 and tab.count(css(".lead")) == 0
}

test "a second finger doesn't draw" {
  set_time_limit(120s)
  tab = open_touch_screen("/")
  touch(tab, position(:doormat))
  touch(tab, position(:teddy), finger: 2)
  tab.finger_up(finger: 2)
  expect traced(tab) == 0
}

test "pressing the basket after a short cut doesn't hand the same route in again" {
  set_time_limit(120s)
  tab = open_tab("/?level=menace&case=1")
  press_and_drag(tab, [:doormat, :flour, :basket])
  tab.pointer_up()
  for _ in 0..3 { tap(tab, position(:basket)) }
  expect prize(tab) == "2 bones to earn"
  tap(tab, position(:flour))
  expect heading(tab) == "At the flour"
}

test "the yarn in hand starts from here, even against the toes" {
  set_time_limit(120s)
  tab = open_tab("/")
  press_and_drag(tab, [:doormat, :teddy])
  point_at(tab, along(4, 0.8))
  expect (tab.attribute(css(".lead path:first-child"), "d") else "").starts_with("M548.0 530.0")
}

test "a tap that slips off the edge of a spot doesn't go on to the basket" {
  set_time_limit(120s)
  tab = open_tab("/?level=menace&case=1")
  to_basket = cases.generate(:menace, 1).curves[22]
  mouse_drag(tab, [to_basket.pose_at(45.0).point, to_basket.pose_at(48.0).point])
  expect heading(tab) == "At the flour" and prize(tab) == "3 bones to earn"
}

// Tracks meet the spots ahead, behind and in hand at these edges, where a shake matters most.
test "a tap does what it would with a steady hand, whichever way the hand shakes" {
  set_time_limit(120s)
  tab = open_tab("/")
  curve = cases.generate(:puppy, 1).curves[each(1, 2, 3, 4, 8, 9)]
  for way in [curve, curve.reversed()] {
    (inside, outside) = (way.pose_at(41.0).point, way.pose_at(52.0).point)
    for (down, up) in [(inside, outside), (outside, inside)] {
      store_tracing(tab, puppy_1, [:teddy, :paint, :mud])
      tap(tab, down)
      steady = heading(tab)
      store_tracing(tab, puppy_1, [:teddy, :paint, :mud])
      mouse_drag(tab, [down, up])
      expect heading(tab) == steady and 2 <= traced(tab) <= 4
    }
  }
}

test "a pinch that begins on the basket doesn't hand the route in" {
  set_time_limit(120s)
  tab = open_touch_screen("/?level=menace&case=1")
  tab.click("To the flour")
  pinch(tab, position(:basket), position(:cat))
  expect heading(tab) == "At the flour" and prize(tab) == "3 bones to earn"
}

// The tracing has the basket ahead of it, or a turning, or has been rejected at the mud.
test "a pinch changes nothing, wherever either finger lands" {
  set_time_limit(120s)
  tab = open_touch_screen("/")
  short_cut: List<Spot> = [:teddy, :paint, :mud, :cat, :basket]
  store_tracing(tab, puppy_1, short_cut[..each(3, 4, 5)])
  (before, bare_floor) = (tab.stored(:local, "casebook"), Point(300.0, 560.0))
  landings = short_cut[1..].map(position) + [along(3, 0.7), along(10, 0.7)]
  for landing in landings {
    pinch(tab, landing, bare_floor)
    pinch(tab, bare_floor, landing)
    expect tab.stored(:local, "casebook") == before
  }

  // And the board still answers to one finger.
  tap_along(tab, [:mud])
  expect heading(tab) == "At the mud"
}

test "a finger can pick up the yarn after a rejection, and draw on" {
  set_time_limit(120s)
  tab = open_touch_screen("/")
  store_tracing(tab, puppy_1, [:teddy, :paint, :mud, :cat, :basket])
  finger_drag(tab, [position(:mud), position(:tulips)])
  expect heading(tab) == "At the tulips" and traced(tab) == 4
}

fn phone_after(level: Str, places: [Text]) -> BrowserTab {
  tab = open_touch_screen("/?level={level}&case=1")
  choose(tab, places)
  tab.resize(390, 664)
  wait(1s)
  scroll_to_top(tab)
  expect is_turned(tab)
  tab
}

// A level, a tracing of its first case, where the yarn then stops, and a spot to go on to. The last
// four are rejected: for the toes, a stain, an overlap, and a stretch that's left over.
const yarn_ends: List<(Text, List<Text>, Spot, Spot)> = [
  ("puppy", [], :doormat, :teddy),
  ("puppy", ["teddy", "paint"], :paint, :mud),
  ("puppy", ["teddy", "tulips", "mud", "cat", "basket"], :teddy, :paint),
  ("puppy", ["teddy", "bath", "cake", "flour", "mud", "cat", "basket"], :teddy, :paint),
  ("puppy", ["teddy", "paint", "mud", "cat", "basket"], :mud, :tulips),
  ("menace", ["flour", "basket"], :flour, :cat),
]

test "wherever the yarn stops, a finger on a phone draws on from there, and doesn't scroll" {
  set_time_limit(120s)
  (level, places, from, to) = yarn_ends[each(0..6)]
  tab = phone_after(level, places)
  top = tab.bounding_box(board).y
  finger_drag(tab, [position(from), position(to)])
  expect heading(tab) == "At the {to.label}" and tab.bounding_box(board).y == top
}

test "anywhere else on a rejected board, a finger scrolls down to the reason" {
  set_time_limit(120s)
  tab = phone_after("puppy", ["teddy", "paint", "mud", "cat", "basket"])
  finger_drag(tab, [position(:ball), position(:slippers)])
  expect tab.bounding_box(board).y < 0.0 and heading(tab) == "That track came later"
}

test "a finger can put a tracing back, but going back along the yarn makes no offer" {
  set_time_limit(120s)
  tab = open_touch_screen("/")
  store_tracing(tab, puppy_1, [:teddy, :paint, :mud, :cat, :basket])
  tab.tap("Start over")
  tab.tap("Put it back")
  expect heading(tab) == "That track came later"
  finger_drag(tab, [position(:mud), position(:paint)])
  expect heading(tab) == "At the paint" and not tab.is_visible("Put it back")
}

test "picking up the yarn after a rejection can be put back, at no further cost" {
  set_time_limit(120s)
  tab = open_tab("/")
  choose(tab, ["teddy", "paint", "mud", "cat", "basket"])
  rejection = tab.texts(css("[role=alert] > *"))
  expect rejection[0] == "The first problem is at step 4" and traced(tab) == 3
  tap(tab, position(:mud))
  expect heading(tab) == "At the mud" and tab.count(css("[role=alert]")) == 0
  tab.click("Put it back")
  expect tab.texts(css("[role=alert] > *")) == rejection
  expect (tab.stored(:local, "casebook") else "").contains(
    `"places":["teddy","paint","mud","cat","basket"],"slips":1,`
  )
  expect prize(tab) == "2 bones to earn"
}

fn along_track(case: Case, one: Spot, other: Spot, share: F64) -> Point {
  curve = case.curves[track_between(case, one, other)]
  curve.pose_at(curve.length * share).point
}

fn crossing_of(case: Case, top: (Spot, Spot), under: (Spot, Spot)) -> Point {
  (upper, lower) = (track_between(case, top.0, top.1), track_between(case, under.0, under.1))
  case.crossings.first_where(it => it.top == upper and it.under == lower)?.point
    else panic("the first doesn't lie on the second")
}

// What the notebook says of each arrow that's on the board.
fn arrows_in(tab: BrowserTab) -> Text {
  said = tab.texts(css(".guesses button:has(.drawn) > *"))
  expect tab.count(css(".board .arrow")) * 2 == said.size
  said.join(" ")
}

test "with the pencil, taps on a scuffed track draw, reverse and erase its arrow, traced or not" {
  set_time_limit(120s)
  (tab, case) = (open_tab("/?level=menace&case=1"), cases.generate(:menace, 1))
  places: List<Text> = ["flour", "paint", "ball", "tulips", "mud", "slippers"]
  steps = each(0, 5, 6)
  choose(tab, places[..steps])
  tab.press("a")
  for said in ["mud and slippers toward the mud", "mud and slippers toward the slippers", ""] {
    tap(tab, along_track(case, :mud, :slippers, 0.8))
    expect arrows_in(tab) == said
  }

  tap(tab, along_track(case, :gnome, :paint, 0.5))
  expect arrows_in(tab) == "gnome and paint toward the gnome" and traced(tab) == steps
  tab.press("a")
  tap(tab, along_track(case, :gnome, :paint, 0.5))
  tab.press("a")
  expect arrows_in(tab) == "gnome and paint toward the gnome"
}

test "with the pencil, tracks with toes, spots, drags and pinches change nothing" {
  set_time_limit(120s)
  (tab, case) = (open_touch_screen("/?level=menace&case=1"), cases.generate(:menace, 1))
  tab.press("a")
  (scuff, bare_floor) = (along_track(case, :gnome, :paint, 0.5), Point(700.0, 60.0))
  gestures: List<List<Point>> = [
    [along_track(case, :doormat, :flour, 0.8)],
    [position(:flour)],
    [position(:gnome)],
    [bare_floor],
    [position(:doormat), position(:flour)],
    [scuff, along_track(case, :gnome, :paint, 0.7), scuff],
  ]
  for points in gestures { finger_drag(tab, points) }
  pinch(tab, scuff, bare_floor)
  pinch(tab, bare_floor, scuff)
  expect tab.stored(:local, "casebook") is none and traced(tab) == 0

  // A finger's tap still draws, though it shakes and lands just beside the track.
  finger_drag(tab, [scuff + Point(0.0, 22.0), scuff + Point(5.0, 30.0)])
  expect arrows_in(tab) == "gnome and paint toward the gnome"
}

test "at a crossing, the pencil marks only the track on top" {
  set_time_limit(120s)
  (tab, case) = (open_tab("/?level=menace&case=1"), cases.generate(:menace, 1))
  tab.press("a")
  tap(tab, crossing_of(case, (:mud, :slippers), (:flour, :paint)))
  expect arrows_in(tab) == "mud and slippers toward the mud"

  // The second point is on the middle of the track beneath, and off the middle of the one on top.
  beneath = case.curves[track_between(case, :mud, :slippers)]
  crossing = crossing_of(case, (:cat, :teddy), (:mud, :slippers))
  for point in [crossing, beneath.pose_at(beneath.distance_along(crossing) + 11.0).point] {
    tap(tab, point)
    expect arrows_in(tab) == "mud and slippers toward the mud"
  }

  tab.visit("/?level=menace&case=7")
  tab.press("a")
  tap(tab, crossing_of(cases.generate(:menace, 7), (:cat, :slippers), (:flour, :teddy)))
  expect arrows_in(tab) == "cat and slippers toward the cat"
}

test "switching the pencil on in the middle of a stroke ends the stroke" {
  set_time_limit(120s)
  (tab, case) = (open_tab("/?level=menace&case=1"), cases.generate(:menace, 1))
  press_and_drag(tab, [:doormat])
  point_at(tab, along_track(case, :doormat, :flour, 0.8))
  expect tab.count(css(".lead")) == 1
  tab.press("a")
  if each(true, false) { point_at(tab, position(:flour)) }
  tab.pointer_up()
  expect traced(tab) == 0 and tab.count(css(".lead")) == 0 and arrows_in(tab) == ""
}

test "a double click or tap on a track takes one step, and costs no bone" {
  set_time_limit(120s)
  hand = each(Hand.all)
  tab = open_for(hand, "/?level=scamp&case=32")
  choose(tab, ["cake", "flour"])
  for _ in 0..2 { draw(tab, hand, [at_pixel(314.0, 262.0)]) }
  expect heading(tab) == "At the food bowl" and tab.is_visible("3 of 16 stretches traced")
  expect prize(tab) == "3 bones to earn"
}

test "a later click in the same place counts, and so does a drag straight after a click" {
  set_time_limit(120s)
  tab = open_tab("/")
  point_at(tab, at_pixel(286.0, 531.0))
  tab.double_click(board)
  expect heading(tab) == "At the teddy" and traced(tab) == 1
  wait(1s)
  tap(tab, at_pixel(286.0, 531.0))
  expect heading(tab) == "At the bath" and traced(tab) == 2

  tab.click("Start over")
  tap(tab, position(:teddy))
  mouse_drag(tab, [position(:teddy), position(:paint)])
  expect heading(tab) == "At the paint" and traced(tab) == 2
}

test "the pencil counts both halves of a double click" {
  set_time_limit(120s)
  (tab, case) = (open_tab("/?level=menace&case=1"), cases.generate(:menace, 1))
  tab.press("a")
  point_at(tab, along_track(case, :mud, :slippers, 0.8))
  tab.double_click(board)
  expect arrows_in(tab) == "mud and slippers toward the slippers"
}

// The places where one tap takes a step of the real walk, and a second would find another turning.
// Each comes with the number of steps before it.
fn places_with_two_turnings(case: Case) -> List<(Int, Point)> {
  walk = case.mystery.real_walk
  var found = List<(Int, Point)>()
  for at, step in walk {
    others = case.curves[..at].list() + case.curves[at + 1..].list()
    next = walk[at + 1..].filter(it => it.from == step.to or it.to == step.to)
    edges = gait.footfalls(case.curves[at])
      .flat_map(it => [-9.0, 9.0].map(side => it.point + it.heading.turned() * side))
    place = edges.first_where(point => {
      others.all(it => not it.passes_within(point, 20.0))
        and next.any(it => case.curves[it.stretch].passes_within(point, 27.0))
    })

    if place is some(point) { found.push((at, point)) }
  }

  found
}

test "however a tap is repeated within half a second, it traces what one tap does" {
  set_time_limit(120s)
  (hand, level, number) = each((Hand.mouse, Level.menace, 3), (Hand.finger, Level.scamp, 1))
  (tab, case) =
    (open_for(hand, "/?level={level.name}&case={number}"), cases.generate(level, number))
  places = places_with_two_turnings(case)
  expect places.size >= 3
  for index, (at, point) in places {
    store_tracing(tab, CaseId { level, number }, case.mystery.real_walk[..at].map(it => it.to))
    draw(tab, hand, [point])

    // The hand comes down again sooner or later, a little to one side, and perhaps a third time.
    for repeat in 0..=index % 2 {
      wait([0ms, 200ms, 450ms][index % 3])
      draw(tab, hand, [point + Point(F64(index % 4) * 5.0, F64(repeat) * 5.0)])
    }

    expect heading(tab) == "At the {case.mystery.real_walk[at].to.label}" and traced(tab) == at + 1
    wait(1s)
  }
}

test "quick taps at different places each count" {
  set_time_limit(120s)
  hand = each(Hand.all)
  tab = open_for(hand, "/")
  curve = cases.generate(:puppy, 1).curves[1]
  for point in [position(:teddy), curve.pose_at(50.0).point, position(:mud), position(:paint)] {
    draw(tab, hand, [point])
  }

  expect heading(tab) == "At the paint" and traced(tab) == 2
}

test "where two turnings cross, a click takes the one on top" {
  set_time_limit(120s)
  tab = open_tab("/?level=puppy&case=5")
  choose(tab, ["flour"])
  tap(tab, at_pixel(429.0, 279.0))
  expect heading(tab) == "At the cat"
  tab.click("Undo")
  tap(tab, at_pixel(385.0, 254.0))
  expect heading(tab) == "At the mud"
}

// Points along the track between two spots, from the first until it comes level with `end`.
fn way_to(case: Case, from: Spot, to: Spot, end: Point) -> List<Point> {
  curve = case.curve_of(Step { stretch: track_between(case, from, to), from, to })
  reach = curve.distance_along(end)
  List.filled_by(8, index => curve.pose_at(reach * F64(index) / 8.0).point) + [end]
}

test "a drag that's let go at a crossing stays with its turning, on top or beneath" {
  set_time_limit(120s)
  hand = each(Hand.all)
  (tab, case) = (open_for(hand, "/?level=puppy&case=7"), cases.generate(:puppy, 7))
  crossing = at_pixel(596.0, 302.0)
  choose(tab, ["bath", "teddy"])
  for to in [Spot.mud, Spot.bone] {
    draw(tab, hand, way_to(case, :teddy, to, crossing))
    expect heading(tab) == "At the {to.label}" and traced(tab) == 3
    tab.click("Undo")
  }

  draw(tab, hand, [crossing])
  expect heading(tab) == "At the bone" and traced(tab) == 3
}

// The point of the floor plan that's at these shares of the way across and down the flag's box.
fn on_the_flag(tab: BrowserTab, across: F64, down: F64) -> Point {
  box = tab.bounding_box(css(".flag rect"))
  on_the_plan(tab, Point(box.x + box.width * across, box.y + box.height * down))
}

test "a tap on \"This way\" takes the hinted turning" {
  set_time_limit(120s)
  hand = each(Hand.all)
  tab = open_for(hand, "/?level=puppy&case=2")
  choose(tab, ["flour", "cake", "food bowl", "slippers"])
  tab.click("Hint")
  draw(tab, hand, [on_the_flag(tab, 0.5, 0.5)])
  expect heading(tab) == "At the teddy" and tab.is_visible("5 of 11 stretches traced")
  expect prize(tab) == "2 bones to earn"
}

test "with the pencil on, a tap on \"This way\" takes no step, and the hint stays" {
  set_time_limit(120s)
  tab = open_tab("/?level=outlaw&case=1")
  choose(tab, ["teddy", "cat", "mud"])
  tab.click("Hint")
  tab.press("a")
  tap(tab, on_the_flag(tab, 0.5, 0.5))
  expect heading(tab) == "At the mud" and tab.texts(css(".flag")) == ["This way"]
}

test "a tap on \"Look again\" takes no step" {
  set_time_limit(120s)
  tab = open_tab("/")
  choose(tab, ["teddy", "bath", "cake"])
  tab.click("Hint")
  tap(tab, on_the_flag(tab, 0.5, 0.5))
  expect heading(tab) == "At the cake" and tab.texts(css(".flag")) == ["Look again"]
}

// Brings up a flag, some steps into the first Menace. For "Look again" it takes a wrong turning.
fn raise_flag(tab: BrowserTab, hand: Hand, case: Case, count: Int, words: Str) {
  store_tracing(tab, CaseId { level: :menace }, case.mystery.real_walk[..count].map(it => it.to))
  wait(3s)
  if words == "Look again" {
    tab.press("h")
    tab.click(css(".choices li:nth-child(1 of :has(.crossed-out)) button"))
  }

  if words == "Go on from here" { draw(tab, hand, [position(:bone)]) }
  if words is "This way" | "Look again" { tab.press("h") }
  expect tab.texts(css(".flag")) == [words]
}

test "whatever lies beneath it, a tap on any part of a flag does only what the flag says" {
  set_time_limit(120s)
  (hand, words) = (each(Hand.all), each("Start here", "This way", "Look again", "Go on from here"))
  (tab, case) = (open_for(hand, "/?level=menace&case=1"), cases.generate(:menace, 1))
  counts: List<Int> = if words == "Start here" { [0] } else { [3, 5, 6] }
  for count in counts {
    for (across, down) in [(0.08, 0.5), (0.5, 0.1), (0.85, 0.85)] {
      raise_flag(tab, hand, case, count, words)
      before = heading(tab)
      draw(tab, hand, [on_the_flag(tab, across, down)])
      hinted = "At the {case.mystery.real_walk[count].to.label}"
      expect heading(tab) == if words == "This way" { hinted } else { before }
    }
  }
}

test "a tap that slips along \"This way\" still takes the hinted turning, and so does a double tap" {
  set_time_limit(120s)
  tab = open_tab("/?level=puppy&case=2")
  choose(tab, ["flour", "cake", "food bowl", "slippers"])
  tab.click("Hint")
  (down, up) = (on_the_flag(tab, 0.35, 0.5), on_the_flag(tab, 0.55, 0.5))
  mouse_drag(tab, [down, up])
  tap(tab, up)
  expect heading(tab) == "At the teddy" and traced(tab) == 5
}

test "a press on \"Go on from here\" takes no step, though the flag goes before it's lifted" {
  set_time_limit(120s)
  tab = open_tab("/")
  choose(tab, ["teddy"])
  tap(tab, position(:bone))
  point = along(4, 0.89)
  expect flags.Flag { sign: :go_on, spot: :teddy, is_turned: false }.distance_to(point) == 0.0
  point_at(tab, point)
  tab.pointer_down()
  wait(3s)
  expect tab.count(css(".flag")) == 0
  tab.pointer_up()
  expect traced(tab) == 1
}

import test_tabs { css, open_tab, wait }
import ./casebook { CaseId }
import ./cases { Case }
import ./floor_plan { position }
import ./gait
import ./geometry { Point }
import ./levels { Level }
import ./playing { choose, heading, prize, puppy_1, store_tracing, traced }
import ./pointing {
  Hand, along, at_pixel, board, click_at, draw, mouse_drag, open_for, open_touch_screen, pinch,
  point_at, slide_to, tap_along, touch,
}
import ./spots { Spot }

with test_tabs

// A shaky hand.

test "a tap that slips off the edge of a spot doesn't go on to the basket" {
  set_time_limit(120s)
  tab = open_tab("/?level=menace&case=1")
  to_basket = cases.generate(:menace, 1).curves[22]
  mouse_drag(tab, [to_basket.pose_at(45.0).point, to_basket.pose_at(48.0).point])
  expect heading(tab) == "At the flour" and prize(tab) == "3 bones to earn"
}

// Tracks meet the spots ahead, behind and in hand at these edges, where a shake matters most.
test "a tap does what it would with a steady hand, whichever way the hand shakes" {
  set_time_limit(120s)
  tab = open_tab("/")
  curve = cases.generate(:puppy, 1).curves[each(1, 2, 3, 4, 8, 9)]
  for way in [curve, curve.reversed()] {
    (inside, outside) = (way.pose_at(41.0).point, way.pose_at(52.0).point)
    for (down, up) in [(inside, outside), (outside, inside)] {
      store_tracing(tab, puppy_1, [:teddy, :paint, :mud])
      click_at(tab, down)
      steady = heading(tab)
      store_tracing(tab, puppy_1, [:teddy, :paint, :mud])
      mouse_drag(tab, [down, up])
      expect heading(tab) == steady and 2 <= traced(tab) <= 4
    }
  }
}

// Repeated taps.

test "a double click or tap on a track takes one step, and costs no bone" {
  set_time_limit(120s)
  hand = each(Hand.all)
  tab = open_for(hand, "/?level=scamp&case=32")
  choose(tab, ["cake", "flour"])
  for _ in 0..2 { draw(tab, hand, [at_pixel(314.0, 262.0)]) }
  expect heading(tab) == "At the food bowl" and tab.is_visible("3 of 16 stretches traced")
  expect prize(tab) == "3 bones to earn"
}

test "a later click in the same place counts, and so does a drag straight after a click" {
  set_time_limit(120s)
  tab = open_tab("/")
  point_at(tab, at_pixel(286.0, 531.0))
  tab.double_click(board)
  expect heading(tab) == "At the teddy" and traced(tab) == 1
  wait(1s)
  click_at(tab, at_pixel(286.0, 531.0))
  expect heading(tab) == "At the bath" and traced(tab) == 2

  tab.click("Start over")
  click_at(tab, position(:teddy))
  mouse_drag(tab, [position(:teddy), position(:paint)])
  expect heading(tab) == "At the paint" and traced(tab) == 2
}

// The places where one tap takes a step of the real walk, and a second would find another turning.
// Each comes with the number of steps before it.
fn places_with_two_turnings(case: Case) -> List<(Int, Point)> {
  walk = case.mystery.real_walk
  var found = List<(Int, Point)>()
  for at, step in walk {
    others = case.curves[..at].list() + case.curves[at + 1..].list()
    next = walk[at + 1..].filter(it => it.from == step.to or it.to == step.to)
    edges = gait.footfalls(case.curves[at])
      .flat_map(it => [-9.0, 9.0].map(side => it.point + it.heading.turned() * side))
    place = edges.first_where(point => {
      others.all(it => not it.passes_within(point, 20.0))
        and next.any(it => case.curves[it.stretch].passes_within(point, 27.0))
    })

    if place is some(point) { found.push((at, point)) }
  }

  found
}

test "however a tap is repeated within half a second, it traces what one tap does" {
  set_time_limit(120s)
  (hand, level, number) = each((Hand.mouse, Level.menace, 3), (Hand.finger, Level.scamp, 1))
  (tab, case) =
    (open_for(hand, "/?level={level.name}&case={number}"), cases.generate(level, number))
  places = places_with_two_turnings(case)
  expect places.size >= 3
  for index, (at, point) in places {
    store_tracing(tab, CaseId { level, number }, case.mystery.real_walk[..at].map(it => it.to))
    draw(tab, hand, [point])

    // The hand comes down again sooner or later, a little to one side, and perhaps a third time.
    for repeat in 0..=index % 2 {
      wait([0ms, 200ms, 450ms][index % 3])
      draw(tab, hand, [point + Point(F64(index % 4) * 5.0, F64(repeat) * 5.0)])
    }

    expect heading(tab) == "At the {case.mystery.real_walk[at].to.label}" and traced(tab) == at + 1
    wait(1s)
  }
}

test "quick taps at different places each count" {
  set_time_limit(120s)
  hand = each(Hand.all)
  tab = open_for(hand, "/")
  curve = cases.generate(:puppy, 1).curves[1]
  for point in [position(:teddy), curve.pose_at(50.0).point, position(:mud), position(:paint)] {
    draw(tab, hand, [point])
  }

  expect heading(tab) == "At the paint" and traced(tab) == 2
}

// Pinches and interruptions.

test "an interrupted touch keeps its whole stretches, and drops the one in hand" {
  set_time_limit(120s)
  tab = open_touch_screen("/")
  touch(tab, position(:teddy))
  slide_to(tab, along(1, 0.7))
  expect tab.count(css(".lead")) == 1
  tab.cancel_touch()
  expect traced(tab) == 1 and tab.count(css(".lead")) == 0
}

test "a second finger doesn't draw" {
  set_time_limit(120s)
  tab = open_touch_screen("/")
  touch(tab, position(:doormat))
  touch(tab, position(:teddy), finger: 2)
  tab.finger_up(finger: 2)
  expect traced(tab) == 0
}

test "a pinch that begins on the basket doesn't hand the route in" {
  set_time_limit(120s)
  tab = open_touch_screen("/?level=menace&case=1")
  tab.click("To the flour")
  pinch(tab, position(:basket), position(:cat))
  expect heading(tab) == "At the flour" and prize(tab) == "3 bones to earn"
}

// The tracing has the basket ahead of it, or a turning, or has been rejected at the mud.
test "a pinch changes nothing, wherever either finger lands" {
  set_time_limit(120s)
  tab = open_touch_screen("/")
  short_cut: List<Spot> = [:teddy, :paint, :mud, :cat, :basket]
  store_tracing(tab, puppy_1, short_cut[..each(3, 4, 5)])
  (before, bare_floor) = (tab.stored(:local, "casebook"), Point(300.0, 560.0))
  landings = short_cut[1..].map(position) + [along(3, 0.7), along(10, 0.7)]
  for landing in landings {
    pinch(tab, landing, bare_floor)
    pinch(tab, bare_floor, landing)
    expect tab.stored(:local, "casebook") == before
  }

  // And the board still answers to one finger.
  tap_along(tab, [:mud])
  expect heading(tab) == "At the mud"
}

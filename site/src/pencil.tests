import json
import test_tabs { BrowserTab, css, open_blank_tab, open_tab, role }
import ./casebook { CaseId, Casebook, Notes }
import ./cases { Case, Number }
import ./drawing
import ./floor_plan { position }
import ./geometry { Point }
import ./playing { choose, heading, prize, traced }
import ./pointing {
  board, click_at, finger_drag, open_touch_screen, pinch, point_at, press_and_drag, track_between,
}
import ./spots { Spot }

with test_tabs

const menace = "/?level=menace&case=1"
const switch = role(:switch, "Pencil")

fn is_on(tab: BrowserTab) -> Bool { tab.count(css(".guesses")) == 1 and tab.is_checked(switch) }

fn is_off(tab: BrowserTab) -> Bool {
  tab.count(css(".guesses")) == 0 and not tab.is_checked(switch)
}

// In Menace 1, the fifth row is for the gnome and the paint, and the sixth for the mud and the
// slippers.
fn row(nth: Int) -> Text { css(".guesses li:nth-child({nth}) button") }
fn guesses(tab: BrowserTab) -> List<Text> { tab.texts(css(".guesses .drawn")) }

// In the notebook.

test "the pencil lists the scuffed tracks alphabetically, and works by keyboard alone" {
  set_time_limit(120s)
  tab = open_tab(menace)
  expect is_off(tab)
  tab.key_down("a")
  tab.key_repeat("a")
  tab.key_up("a")
  expect tab.texts(css(".guesses span")) == [
    "cat and flour", "cat and food bowl", "food bowl and laundry", "food bowl and slippers",
    "gnome and paint", "mud and slippers",
  ]
  tab.focus(switch)
  for _ in 0..6 { tab.press("tab") }
  for state in ["arrow toward the mud", "arrow toward the slippers", "no arrow"] {
    tab.press("enter")
    expect tab.is_focused("mud and slippers: {state}")
  }

  tab.press("shift+tab")
  tab.press("space")
  expect guesses(tab) == ["toward the gnome"]

  // The keys work as ever, even from the switch.
  tab.press_in(switch, "1")
  expect heading(tab) == "At the flour" and is_on(tab)
  tab.press_in(switch, "backspace")
  tab.press_in(switch, "a")
  expect traced(tab) == 0 and is_off(tab)
}

test "a level with no scuffs has no pencil" {
  set_time_limit(120s)
  tab = open_tab("/?level={each("puppy", "scamp", "rascal")}&case=1")
  before = tab.screen()
  tab.press("a")
  expect tab.count(switch) == 0 and tab.screen() == before
}

test "the pencil goes off at the basket, in another case and on a reload" {
  set_time_limit(120s)
  (tab, other) = (open_tab(menace), open_tab(menace))
  choose(tab, ["flour"])
  for way in ["basket", "other tab", "put back", "other case", "reload"] {
    if way == "put back" {
      choose(tab, ["basket"])
      tab.click("Try again from the flour")
    }

    tab.click(switch)
    expect is_on(tab) and is_off(other)
    match way {
      "basket" => choose(tab, ["basket"])
      "other tab" => choose(other, ["basket"])
      "put back" => tab.click("Put it back")
      "other case" => for button in ["Following case", "Previous case"] { tab.click(button) }
      else => tab.reload()
    }

    if heading(tab) != "At the flour" {
      tab.press("a")
      expect tab.count(switch) == 0
      tab.click("Undo")
    }

    expect is_off(tab)
  }
}

test "a turning says whether its arrow points there or back, and a wrong one blocks nothing" {
  set_time_limit(120s)
  tab = open_tab(menace)
  choose(tab, ["flour", "paint", "ball", "tulips", "mud"])
  tab.click(switch)
  for said in [
    ", your arrow points back",
    ", your arrow points there",
    "",
    ", your arrow points back",
  ] {
    tab.click(row(6))
    turning = tab.texts(css("[aria-label='To the slippers'] small"))[0]
    expect turning.cut('.').0.trim() == "fresh mud, scuffed{said}"
  }

  expect tab.texts(css(".choices small")).count(it => it.contains("arrow")) == 1
  choose(tab, ["slippers"])
  expect traced(tab) == 6 and prize(tab) == "3 bones to earn"
}

test "arrows end neither a hint nor an offer, and two tabs share them" {
  set_time_limit(5m)
  tab = open_tab(menace)
  choose(tab, ["flour", "paint", "ball"])
  for control in ["Start over", "Hint", switch, row(5)] { tab.click(control) }
  expect tab.texts(css(".hint p")) == ["So far, so good. The scent leads on to the flour."]
  tab.click("Put it back")

  other = open_tab(menace)
  for control in [switch, row(6)] { other.click(control) }
  both: List<Text> = ["toward the gnome", "toward the mud"]
  for either in [tab, other] {
    expect guesses(either) == both and traced(either) == 3
    expect arrows_shown(either) == ["paint to gnome", "slippers to mud"]
  }

  for control in ["Following case", switch] { tab.click(control) }
  expect is_on(tab) and guesses(tab).is_empty() and tab.count(css(".arrow")) == 0
  tab.click("Previous case")
  tab.reload()
  expect is_off(tab) and prize(tab) == "2 bones to earn"
  expect arrows_shown(tab) == ["paint to gnome", "slippers to mud"]
  tab.click(switch)
  expect guesses(tab) == both
}

test "a tab that hasn't heard of another's arrow and step loses neither, whatever it does next" {
  set_time_limit(120s)
  (tab, elsewhere) = (open_tab(menace), open_tab(menace, browser: "elsewhere"))
  for control in [switch, row(5), "To the flour"] { elsewhere.click(control) }
  tab.click(switch)
  tab.store(:local, "casebook", elsewhere.stored(:local, "casebook"), is_heard: false)
  is_marking = each(true, false)
  tab.click(if is_marking { row(6) } else { "To the flour" })
  expect heading(tab) == "At the flour"
  expect guesses(tab).join(", ")
    == "toward the gnome{if is_marking { ", toward the mud" } else { "" }}"
}

// The text is from before there were arrows.
test "an arrow leaves an older casebook's tracing, payments and bones as they were" {
  set_time_limit(120s)
  old_text = `{"latest":{"level":"menace","number":1},"notes":{"menace-1":`
    + `{"places":["flour"],"slips":1,"bones":2,"paid_for":[["flour","basket"]],"revision":7}}}`
  tab = open_blank_tab()
  tab.store(:local, "casebook", old_text)
  tab.visit("/")
  for control in [switch, row(6)] { tab.click(control) }
  book = json.decode<Casebook>(tab.stored(:local, "casebook") else "")
  expect book.notes_on(CaseId { level: :menace }) == Notes {
    places: [:flour],
    slips: 1,
    bones: 2,
    paid_for: [[:flour, :basket]],
    revision: 7,
    arrows: [arrows.Arrow { from: :slippers, to: :mud }],
  }
}

// The spot that each arrow on the board points toward, of the two that its track joins.
fn arrows_shown(tab: BrowserTab, number: Number = 1) -> List<Text> {
  case = cases.generate(:menace, number)
  List.filled_by(tab.count(css(".board .arrow")), index => {
    pose = drawing.arrow_of(tab, index)
    stretch = case.curves.find_where(it => it.passes_within(pose.point, 1.0))
      else panic("the arrow is on no track")
    (curve, ends) = (case.curves[stretch], case.mystery.evidence.stretches[stretch])
    is_with_the_dog =
      curve.pose_at(curve.distance_along(pose.point)).heading.dot(pose.heading) > 0.0
    (from, to) = if is_with_the_dog { (ends.from, ends.to) } else { (ends.to, ends.from) }
    "{from.label} to {to.label}"
  })
}

test "a wrong arrow costs nothing, is hidden once the case is closed, and outlasts Start over" {
  set_time_limit(5m)
  tab = open_tab(menace)
  for control in [switch, row(6), switch] { tab.click(control) }
  choose(tab, ["flour", "paint", "ball", "tulips", "mud"])
  expect tab.has_text(css("[aria-label='To the slippers']"), "arrow points back")
  choose(tab, ["slippers", "cake", "food bowl", "slippers", "laundry", "bath", "teddy", "cat"])
  choose(tab, ["food bowl", "laundry", "teddy", "paint", "gnome", "ball", "mud", "cat", "flour"])
  expect arrows_shown(tab) == ["slippers to mud"]
  choose(tab, ["basket"])
  expect tab.count(css(".runner")) == 1 and tab.count(css(".arrow")) == 0
  tab.click("Skip to the verdict")
  expect heading(tab) == "The cake fell before the bath" and prize(tab) == "3 bones earned"
  expect tab.count(css(".arrow")) == 0
  tab.click("Start over")
  expect arrows_shown(tab) == ["slippers to mud"]
  choose(tab, ["flour", "basket"])
  expect heading(tab) == "It isn't nap time yet" and arrows_shown(tab) == ["slippers to mud"]
}

// On the board.

fn along_track(case: Case, one: Spot, other: Spot, share: F64) -> Point {
  curve = case.curves[track_between(case, one, other)]
  curve.pose_at(curve.length * share).point
}

fn crossing_of(case: Case, top: (Spot, Spot), under: (Spot, Spot)) -> Point {
  (upper, lower) = (track_between(case, top.0, top.1), track_between(case, under.0, under.1))
  case.crossings.first_where(it => it.top == upper and it.under == lower)?.point
    else panic("the first doesn't lie on the second")
}

// What the notebook says of each arrow that's on the board.
fn arrows_in(tab: BrowserTab) -> Text {
  said = tab.texts(css(".guesses button:has(.drawn) > *"))
  expect tab.count(css(".board .arrow")) * 2 == said.size
  said.join(" ")
}

test "with the pencil, taps on a scuffed track draw, reverse and erase its arrow, traced or not" {
  set_time_limit(120s)
  (tab, case) = (open_tab(menace), cases.generate(:menace, 1))
  places: List<Text> = ["flour", "paint", "ball", "tulips", "mud", "slippers"]
  steps = each(0, 5, 6)
  choose(tab, places[..steps])
  tab.press("a")
  for said in ["mud and slippers toward the mud", "mud and slippers toward the slippers", ""] {
    click_at(tab, along_track(case, :mud, :slippers, 0.8))
    expect arrows_in(tab) == said
  }

  click_at(tab, along_track(case, :gnome, :paint, 0.5))
  expect arrows_in(tab) == "gnome and paint toward the gnome" and traced(tab) == steps
  tab.press("a")
  click_at(tab, along_track(case, :gnome, :paint, 0.5))
  tab.press("a")
  expect arrows_in(tab) == "gnome and paint toward the gnome"
}

test "with the pencil, tracks with toes, spots, drags and pinches change nothing" {
  set_time_limit(120s)
  (tab, case) = (open_touch_screen(menace), cases.generate(:menace, 1))
  tab.press("a")
  (scuff, bare_floor) = (along_track(case, :gnome, :paint, 0.5), Point(700.0, 60.0))
  gestures: List<List<Point>> = [
    [along_track(case, :doormat, :flour, 0.8)],
    [position(:flour)],
    [position(:gnome)],
    [bare_floor],
    [position(:doormat), position(:flour)],
    [scuff, along_track(case, :gnome, :paint, 0.7), scuff],
  ]
  for points in gestures { finger_drag(tab, points) }
  pinch(tab, scuff, bare_floor)
  pinch(tab, bare_floor, scuff)
  expect tab.stored(:local, "casebook") is none and traced(tab) == 0

  // A finger's tap still draws, though it shakes and lands just beside the track.
  finger_drag(tab, [scuff + Point(0.0, 22.0), scuff + Point(5.0, 30.0)])
  expect arrows_in(tab) == "gnome and paint toward the gnome"
}

test "at a crossing, the pencil marks only the track on top" {
  set_time_limit(120s)
  (tab, case) = (open_tab(menace), cases.generate(:menace, 1))
  tab.press("a")
  click_at(tab, crossing_of(case, (:mud, :slippers), (:flour, :paint)))
  expect arrows_in(tab) == "mud and slippers toward the mud"

  // The second point is on the middle of the track beneath, and off the middle of the one on top.
  beneath = case.curves[track_between(case, :mud, :slippers)]
  crossing = crossing_of(case, (:cat, :teddy), (:mud, :slippers))
  for point in [crossing, beneath.pose_at(beneath.distance_along(crossing) + 11.0).point] {
    click_at(tab, point)
    expect arrows_in(tab) == "mud and slippers toward the mud"
  }

  tab.visit("/?level=menace&case=7")
  tab.press("a")
  click_at(tab, crossing_of(cases.generate(:menace, 7), (:cat, :slippers), (:flour, :teddy)))
  expect arrows_in(tab) == "cat and slippers toward the cat"
}

test "switching the pencil on in the middle of a stroke ends the stroke" {
  set_time_limit(120s)
  (tab, case) = (open_tab(menace), cases.generate(:menace, 1))
  press_and_drag(tab, [:doormat])
  point_at(tab, along_track(case, :doormat, :flour, 0.8))
  expect tab.count(css(".lead")) == 1
  tab.press("a")
  if each(true, false) { point_at(tab, position(:flour)) }
  tab.pointer_up()
  expect traced(tab) == 0 and tab.count(css(".lead")) == 0 and arrows_in(tab) == ""
}

test "the pencil counts both halves of a double click" {
  set_time_limit(120s)
  (tab, case) = (open_tab(menace), cases.generate(:menace, 1))
  tab.press("a")
  point_at(tab, along_track(case, :mud, :slippers, 0.8))
  tab.double_click(board)
  expect arrows_in(tab) == "mud and slippers toward the slippers"
}

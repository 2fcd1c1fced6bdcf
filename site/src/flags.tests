import test_tabs { BrowserTab, css, open_tab, wait }
import ./casebook { CaseId }
import ./cases { Case }
import ./flags { Flag }
import ./floor_plan { position }
import ./geometry { Bounds, Point }
import ./lanes
import ./playing { choose, heading, prize, store_tracing, traced }
import ./pointing {
  Hand, along, click_at, draw, mouse_drag, on_the_plan, open_for, open_touch_screen, point_at,
}

with test_tabs

// Every track of every case runs along one of these lanes, and its edge is 14.5 from their middle.
test "\"Start here\" covers no track, wherever one could run" {
  set_time_limit(120s)
  tab = open_touch_screen("/?level=menace&case=1", size: each((390, 800), (844, 390), (1280, 800)))
  expect tab.texts(css(".flag")) == ["Start here"]
  box = tab.bounding_box(css(".flag"))
  corners = [Point(box.x, box.y), Point(box.x + box.width, box.y + box.height)]
  flag = Bounds(corners.map(it => on_the_plan(tab, it)))
  expect flag.has(position(:doormat), 50.0)
  for lane in lanes.survey() {
    for along in 0..lane.curve.length.to_int_clamped(0, 999) by 2 {
      point = lane.curve.pose_at(F64(along)).point
      nearest =
        Point(point.x.clamp(flag.low.x, flag.high.x), point.y.clamp(flag.low.y, flag.high.y))
      expect point.distance_to(nearest) > 14.5
    }
  }
}

// The point of the floor plan that's at these shares of the way across and down the flag's box.
fn on_the_flag(tab: BrowserTab, across: F64, down: F64) -> Point {
  box = tab.bounding_box(css(".flag rect"))
  on_the_plan(tab, Point(box.x + box.width * across, box.y + box.height * down))
}

test "a tap on \"This way\" takes the hinted turning" {
  set_time_limit(120s)
  hand = each(Hand.all)
  tab = open_for(hand, "/?level=puppy&case=2")
  choose(tab, ["flour", "cake", "food bowl", "slippers"])
  tab.click("Hint")
  draw(tab, hand, [on_the_flag(tab, 0.5, 0.5)])
  expect heading(tab) == "At the teddy" and tab.is_visible("5 of 11 stretches traced")
  expect prize(tab) == "2 bones to earn"
}

test "with the pencil on, a tap on \"This way\" takes no step, and the hint stays" {
  set_time_limit(120s)
  tab = open_tab("/?level=outlaw&case=1")
  choose(tab, ["teddy", "cat", "mud"])
  tab.click("Hint")
  tab.press("a")
  click_at(tab, on_the_flag(tab, 0.5, 0.5))
  expect heading(tab) == "At the mud" and tab.texts(css(".flag")) == ["This way"]
}

test "a tap on \"Look again\" takes no step" {
  set_time_limit(120s)
  tab = open_tab("/")
  choose(tab, ["teddy", "bath", "cake"])
  tab.click("Hint")
  click_at(tab, on_the_flag(tab, 0.5, 0.5))
  expect heading(tab) == "At the cake" and tab.texts(css(".flag")) == ["Look again"]
}

// Brings up a flag, some steps into the first Menace. For "Look again" it takes a wrong turning.
fn raise_flag(tab: BrowserTab, hand: Hand, case: Case, count: Int, words: Str) {
  store_tracing(tab, CaseId { level: :menace }, case.mystery.real_walk[..count].map(it => it.to))
  wait(3s)
  if words == "Look again" {
    tab.press("h")
    tab.click(css(".choices li:nth-child(1 of :has(.crossed-out)) button"))
  }

  if words == "Go on from here" { draw(tab, hand, [position(:bone)]) }
  if words is "This way" | "Look again" { tab.press("h") }
  expect tab.texts(css(".flag")) == [words]
}

test "whatever lies beneath it, a tap on any part of a flag does only what the flag says" {
  set_time_limit(120s)
  (hand, words) = (each(Hand.all), each("Start here", "This way", "Look again", "Go on from here"))
  (tab, case) = (open_for(hand, "/?level=menace&case=1"), cases.generate(:menace, 1))
  counts: List<Int> = if words == "Start here" { [0] } else { [3, 5, 6] }
  for count in counts {
    for (across, down) in [(0.08, 0.5), (0.5, 0.1), (0.85, 0.85)] {
      raise_flag(tab, hand, case, count, words)
      before = heading(tab)
      draw(tab, hand, [on_the_flag(tab, across, down)])
      hinted = "At the {case.mystery.real_walk[count].to.label}"
      expect heading(tab) == if words == "This way" { hinted } else { before }
    }
  }
}

test "a tap that slips along \"This way\" still takes the hinted turning, and so does a double tap" {
  set_time_limit(120s)
  tab = open_tab("/?level=puppy&case=2")
  choose(tab, ["flour", "cake", "food bowl", "slippers"])
  tab.click("Hint")
  (down, up) = (on_the_flag(tab, 0.35, 0.5), on_the_flag(tab, 0.55, 0.5))
  mouse_drag(tab, [down, up])
  click_at(tab, up)
  expect heading(tab) == "At the teddy" and traced(tab) == 5
}

test "a press on \"Go on from here\" takes no step, though the flag goes before it's lifted" {
  set_time_limit(120s)
  tab = open_tab("/")
  choose(tab, ["teddy"])
  click_at(tab, position(:bone))
  point = along(4, 0.89)
  expect Flag { sign: :go_on, spot: :teddy, is_turned: false }.distance_to(point) == 0.0
  point_at(tab, point)
  tab.pointer_down()
  wait(3s)
  expect tab.count(css(".flag")) == 0
  tab.pointer_up()
  expect traced(tab) == 1
}

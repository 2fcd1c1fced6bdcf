import test_tabs { BrowserTab, becomes_true, css, open_blank_tab, open_tab, wait }
import ./floor_plan { position }
import ./playing { choose, heading, prize, solution, traced }
import ./pointing { click_at }

with test_tabs

fn solved() -> BrowserTab {
  tab = open_tab("/")
  tab.set_frame_rate(5)
  choose(tab, solution)
  tab
}

fn has_cake_fallen(tab: BrowserTab) -> Bool { tab.count(css(".board .spot.cake .tipped")) == 1 }

test "the replay lays the tracks again, and the cake stands until the dog gets there" {
  set_time_limit(120s)
  tab = solved()
  expect heading(tab) == "What Biscuit did" and tab.count(css(".diary li")) == 0
  expect tab.count(css(".board .tracks > *")) == 1 and tab.count(css(".sleeper")) == 0

  expect becomes_true(20s, () => tab.count(css(".diary li")) == 6)
  expect tab.count(css(".board .tracks > *")) == 6 and not has_cake_fallen(tab)
  expect becomes_true(5s, () => tab.count(css(".diary li")) == 7)
  expect has_cake_fallen(tab)

  // The dog has stopped just below the cake, on its way up from the bath.
  place = tab.attribute(css(".runner"), "transform") else ""
  (x, some(rest)) = place.replace("translate(", "").cut(' ') else panic("the dog is nowhere")
  expect 118.0 < (x.to_float() else 0.0) < 160.0
    and 170.0 < (rest.cut(')').0.to_float() else 0.0) < 200.0

  expect becomes_true(20s, () => heading(tab) == "The cake fell after the bath")
  expect tab.count(css(".sleeper")) == 1 and tab.count(css(".runner")) == 0
}

test "the verdict and the diary tell the traced route" {
  set_time_limit(120s)
  tab = solved()
  tab.click("Skip to the verdict")
  expect tab.is_visible("Biscuit bathed at 3:10, so as to look smart for the cake at 3:32.")
  expect tab.texts(css(".diary li")) == [
    "1:21 Wrestled the teddy, and won.",
    "1:43 Tipped over the paint.",
    "2:05 Rolled in the mud.",
    "2:27 Sat on the tulips.",
    "2:49 Gave the teddy a rematch.",
    "3:10 Jumped in the bath.",
    "3:32 The cake fell.",
    "3:54 Burst the flour.",
    "4:16 Went back for more mud.",
    "4:38 Woke the cat.",
    "5:00 Fell asleep, blameless.",
  ]
  tab.click("Replay")
  expect heading(tab) == "What Biscuit did" and tab.count(css(".diary li")) == 0
}

test "starting over in the middle of a replay ends it" {
  set_time_limit(120s)
  tab = solved()
  wait(5s)
  tab.click("Start over")
  choose(tab, ["teddy"])
  wait(1s)
  expect traced(tab) == 1 and tab.count(css(".runner")) == 0 and has_cake_fallen(tab)
}

test "someone who asks for less motion goes straight to the verdict" {
  set_time_limit(120s)
  tab = open_blank_tab()
  tab.set_reduced_motion(true)
  tab.visit("/")
  choose(tab, solution)
  expect heading(tab) == "The cake fell after the bath"
}

test "a route that isn't the dog's own is accepted if it fits, and is the one that's replayed" {
  set_time_limit(120s)
  tab = open_tab("/?level=menace&case=7")

  // The dog really went on from the slippers to the ball, and came to the cake later.
  choose(tab, ["flour", "mud", "paint", "gnome", "ball", "tulips", "bone", "mud", "teddy"])
  choose(tab, ["flour", "cat", "teddy", "laundry", "bath"])
  choose(tab, ["slippers", "cat", "food bowl", "cake", "slippers", "ball", "bone", "cat", "basket"])
  tab.double_click("Skip to the verdict")
  expect heading(tab) == "The cake fell after the bath" and tab.count(css(".aside")) == 1
  expect tab.texts(css(".crucial")) == ["3:26 Jumped in the bath.", "4:07 The cake fell."]
}

test "the cake can fall first" {
  set_time_limit(120s)
  tab = open_tab("/?level=puppy&case=2")
  choose(tab, ["flour", "cake", "food bowl", "slippers", "teddy", "paint", "food bowl", "bath"])
  choose(tab, ["slippers", "mud", "basket"])
  tab.click("Skip to the verdict")
  expect heading(tab) == "The cake fell before the bath" and tab.count(css(".aside")) == 0
  expect tab.is_visible("Pepper got to the cake at 1:43, and washed off the evidence at 3:54.")
}

test "a closed case takes no Undo, hint or step, and shows no flag" {
  set_time_limit(120s)
  tab = solved()
  tab.click("Skip to the verdict")
  expect tab.is_disabled("Undo") and tab.is_disabled("Hint")
  for move in ["backspace", "ctrl+z", "h", "1", "tap"] {
    if move == "tap" { click_at(tab, position(:cat)) } else { tab.press(move) }
    expect tab.is_visible("Case closed") and tab.is_visible("11 of 11 stretches traced")
    expect prize(tab) == "3 bones earned" and tab.count(css(".flag")) == 0
  }
}

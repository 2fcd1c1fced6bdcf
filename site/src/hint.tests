import test_tabs { BrowserTab, css, open_tab, role }
import ./playing { choose, heading, prize, traced }

with test_tabs

// Each turning that's crossed out, with its reason, which a screen reader has to get too.
fn crossed_out(tab: BrowserTab) -> List<Text> {
  var lines = List<Text>()
  for index, way in tab.texts(css(".choices .way")) {
    button = ".choices li:nth-child({index + 1}) button"
    if tab.count(css("{button}.crossed-out")) == 0 { continue }
    ids = tab.attribute(css(button), "aria-describedby") else panic("it has no description")
    described = ids.split(' ').list().map(id => tab.texts(css("#{id}")).join(""))
    expect described == tab.texts(css("{button} .reason")) + tab.texts(css("{button} small"))
    lines.push("{way}: {described[0]}")
  }

  expect tab.count(css(".reason")) == lines.size
  lines
}

fn leads_on_to(tab: BrowserTab, place: Str) -> Bool {
  tab.texts(css(".hint p")) == ["So far, so good. The scent leads on to the {place}."]
}

test "a hint shows the way on, costs a bone, and goes when the tracing moves" {
  set_time_limit(120s)
  tab = open_tab("/")
  choose(tab, ["teddy", "paint", "mud"])
  tab.click("Hint")
  expect tab.texts(css(".hint p")) == ["So far, so good. The scent leads on to the tulips."]
  expect tab.attribute(css(".flag"), "transform") == "translate(1000.0 206.0)"
  expect tab.is_disabled("Hint") and prize(tab) == "2 bones to earn"
  choose(tab, ["tulips"])
  expect tab.count(css(".hint")) == 0 and tab.count(css(".flag")) == 0 and tab.is_enabled("Hint")
}

test "a hint after a wrong turning leads back to it, and says what was wrong with it" {
  set_time_limit(120s)
  tab = open_tab("/")
  choose(tab, ["teddy", "bath", "cake"])
  tab.click("Hint")
  expect tab.texts(css(".hint p"))
    == ["You lost the scent at the teddy, on step 2.", "The prints should be clean."]
  expect crossed_out(tab).is_empty()
  tab.click("Go back there")
  expect heading(tab) == "At the teddy" and traced(tab) == 1
  expect not tab.has_text(css(".notebook"), "should be") and crossed_out(tab).is_empty()
}

const outlaw = "/?level=outlaw&case=1"
const dead_end = "No clue yet, but it's a dead end."
const too_soon = "It lies on the track between the bone and the ball, which has to come first."

test "the reason against the step that lost the scent is as things stood at that step" {
  set_time_limit(120s)
  strayings: List<(List<Text>, Text)> = [
    (["flour"], dead_end),
    (["tulips", "paint"], too_soon),
    // By now the track beneath has been traced.
    (["tulips", "paint", "ball", "bone"], too_soon),
  ]
  (places, reason) = strayings[each(0..3)]
  tab = open_tab(outlaw)
  choose(tab, ["teddy", "cat", "mud"])
  choose(tab, places)
  tab.click("Hint")
  expect tab.texts(css(".hint p")) == ["You lost the scent at the mud, on step 4.", reason]
  expect crossed_out(tab).is_empty()
}

test "a hint doesn't follow the player to another case" {
  set_time_limit(120s)
  tab = open_tab("/")
  tab.click("Hint")
  expect tab.count(css(".hint")) == 1
  tab.click("Following case")
  expect tab.count(css(".hint")) == 0 and prize(tab) == "3 bones to earn"
}

test "a hint crosses out the wrong turnings, and the toes come before the prints" {
  set_time_limit(120s)
  tab = open_tab("/")
  choose(tab, ["teddy"])
  expect crossed_out(tab).is_empty()
  tab.click("Hint")
  expect leads_on_to(tab, "paint") and prize(tab) == "2 bones to earn"
  expect crossed_out(tab)
    == ["To the bath: The prints should be clean.", "To the tulips: The toes point the other way."]
}

test "the basket says that it's too early, and an arrow leaves the reasons alone" {
  set_time_limit(120s)
  tab = open_tab("/?level=menace&case=1")
  choose(tab, ["flour"])
  tab.click("Hint")
  both: List<Text> = [
    "To the basket: It isn't nap time yet.",
    "To the cat: The prints should be fresh flour.",
  ]
  expect leads_on_to(tab, "paint") and crossed_out(tab) == both
  tab.click(role(:switch, "Pencil"))
  tab.click("cat and flour: no arrow")
  expect crossed_out(tab) == both
  expect tab.has_text(css("[aria-label='To the cat'] small"), "your arrow points there")
}

test "the prints come before a track that has to come first" {
  set_time_limit(120s)
  tab = open_tab("/?level=menace&case=1")
  choose(tab, ["flour", "paint", "ball"])
  tab.click("Hint")
  expect leads_on_to(tab, "tulips")
  expect crossed_out(tab) == [
    "To the gnome: The toes point the other way.",
    "To the mud: The prints should be fading paint.",
  ]
}

test "a reason and the pencil's list each name a track's spots in their own order" {
  set_time_limit(120s)
  tab = open_tab(outlaw)
  choose(tab, ["teddy", "cat", "mud"])
  for control in ["Hint", role(:switch, "Pencil")] { tab.click(control) }
  expect crossed_out(tab).has("To the tulips: {too_soon}")
  expect tab.texts(css(".guesses span")).has("ball and bone")
}

const four_reasons: List<Text> = [
  "To the bone: The prints should be fresh mud.",
  "To the flour: {dead_end}",
  "To the teddy: The prints should be fresh mud.",
  "To the tulips: {too_soon}",
]

test "crossed-out turnings keep their places, keys and words, and the reasons go with the hint" {
  set_time_limit(120s)
  (tab, other) = (open_tab(outlaw), open_tab(outlaw))
  choose(tab, ["teddy", "cat", "mud"])
  kept = css(".choices :is(.way, small, kbd)")
  before = tab.texts(kept)
  tab.click("Hint")
  expect leads_on_to(tab, "slippers") and crossed_out(tab) == four_reasons
  expect tab.texts(kept) == before
  expect heading(other) == "At the mud" and crossed_out(other).is_empty()

  tab.press("2")
  expect heading(tab) == "At the flour" and crossed_out(tab).is_empty()
  tab.click("Undo")
  expect heading(tab) == "At the mud" and crossed_out(tab).is_empty()
  tab.click("Hint")
  expect crossed_out(tab) == four_reasons and prize(tab) == "2 bones to earn"
  expect crossed_out(other).is_empty()
  tab.reload()
  expect heading(tab) == "At the mud" and crossed_out(tab).is_empty()

  // A click takes one too, and that ends the other tab's hint.
  for either in [tab, other] { either.click("Hint") }
  expect crossed_out(other) == four_reasons
  choose(tab, ["tulips"])
  for either in [tab, other] {
    expect heading(either) == "At the tulips" and crossed_out(either).is_empty()
  }
}

test "a turning that begins another solution isn't crossed out" {
  set_time_limit(120s)
  tab = open_tab("/?level=menace&case=7")
  choose(tab, ["flour", "mud", "paint", "gnome", "ball", "tulips", "bone", "mud", "teddy"])
  choose(tab, ["flour", "cat", "teddy", "laundry", "bath", "slippers"])
  tab.click("Hint")
  expect leads_on_to(tab, "ball")
  expect tab.texts(css(".choices button:not(.crossed-out) .way")) == ["To the ball", "To the cat"]
  expect tab.texts(css(".crossed-out .way")) == ["To the cake"]
}

test "a wrong turning that slides under the pointer isn't picked out on the board until it moves" {
  set_time_limit(120s)
  tab = open_tab(outlaw)
  choose(tab, ["teddy", "cat", "mud"])
  below = "Back to the doormat, after 0 steps"
  resting = tab.bounding_box(below)
  tab.hover(below)
  tab.press("h")
  expect tab.bounding_box("To the tulips").overlaps(resting)
  expect crossed_out(tab) == four_reasons and tab.count(css(".considered")) == 0
  tab.hover("To the flour")
  expect tab.count(css(".considered")) == 1
}

test "a double click on Hint takes no turning, since Hint stays under the pointer" {
  set_time_limit(120s)
  tab = open_tab(outlaw)
  choose(tab, ["teddy", "cat", "mud"])
  pressed = tab.bounding_box("Hint")
  tab.double_click("Hint")
  expect tab.bounding_box("Hint").overlaps(pressed) and crossed_out(tab) == four_reasons
}

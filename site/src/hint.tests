import test_tabs { css, open_tab }
import ./playing { choose, heading, traced }

with test_tabs

test "a hint shows the way on, costs a bone, and goes when the tracing moves" {
  set_time_limit(120s)
  tab = open_tab("/")
  choose(tab, ["teddy", "paint", "mud"])
  tab.click("Hint")
  expect tab.texts(css(".hint p")) == ["So far, so good. The scent leads on to the tulips."]
  expect tab.attribute(css(".flag"), "transform") == "translate(1000.0 206.0)"
  expect tab.is_disabled("Hint") and tab.name_of(css(".prize")) == "2 bones to earn"
  choose(tab, ["tulips"])
  expect tab.count(css(".hint")) == 0 and tab.count(css(".flag")) == 0 and tab.is_enabled("Hint")
}

test "a hint after a wrong turning leads back to it, and says what was wrong with it" {
  set_time_limit(120s)
  tab = open_tab("/")
  choose(tab, ["teddy", "bath", "cake"])
  tab.click("Hint")
  expect tab.texts(css(".hint p"))
    == ["You lost the scent at the teddy, on step 2.", "The prints should be clean."]
  tab.click("Go back there")
  expect heading(tab) == "At the teddy" and traced(tab) == 1
  expect not tab.has_text(css(".notebook"), "should be")
}

const outlaw = "/?level=outlaw&case=1"
const dead_end = "No clue yet, but it's a dead end."
const too_soon = "It lies on the track between the bone and the ball, which has to come first."

test "the reason against the step that lost the scent is as things stood at that step" {
  set_time_limit(120s)
  strayings: List<(List<Text>, Text)> = [
    (["flour"], dead_end),
    (["tulips", "paint"], too_soon),
    // By now the track beneath has been traced.
    (["tulips", "paint", "ball", "bone"], too_soon),
  ]
  (places, reason) = strayings[each(0..3)]
  tab = open_tab(outlaw)
  choose(tab, ["teddy", "cat", "mud"])
  choose(tab, places)
  tab.click("Hint")
  expect tab.texts(css(".hint p")) == ["You lost the scent at the mud, on step 4.", reason]
}

test "a hint doesn't follow the player to another case" {
  set_time_limit(120s)
  tab = open_tab("/")
  tab.click("Hint")
  expect tab.count(css(".hint")) == 1
  tab.click("Following case")
  expect tab.count(css(".hint")) == 0 and tab.name_of(css(".prize")) == "3 bones to earn"
}

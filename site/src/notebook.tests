import test_tabs { css, open_tab }
import ./playing { choose, heading, solution, traced }

with test_tabs

test "a turning lists every untraced track, with its prints" {
  tab = open_tab("/")
  expect heading(tab) == "Start on the doormat" and tab.is_visible("0 of 11 stretches traced")
  choose(tab, ["teddy", "paint", "mud"])
  expect heading(tab) == "At the mud" and traced(tab) == 3
  expect tab.texts(css(".arrival")) == ["Arrived with fresh paint prints"]
  choices = tab.texts(css(".choices small"))
  expect choices.map(it => it.cut('.').0.trim())
    == ["fresh mud, heading there", "fresh flour, coming back", "fresh mud, heading there"]
  turns = [1, 2, 3].map(
    row => tab.attribute(css(".choices li:nth-child({row}) .prints > g"), "transform") else ""
  )
  expect turns == ["rotate(0)", "rotate(180)", "rotate(0)"]
  expect choices[1].ends_with(
    "It lies on top of the track between the teddy and the tulips. "
      + "It lies under the track between the basket and the cat. "
      + "It lies under the track between the mud and the cat."
  )
}

test "Undo takes back one step, and Start over all of them" {
  tab = open_tab("/")
  expect tab.is_disabled("Undo") and tab.is_disabled("Start over")
  choose(tab, solution[..3])
  tab.click("Undo")
  expect heading(tab) == "At the paint" and traced(tab) == 2
  tab.click("Start over")
  expect heading(tab) == "Start on the doormat" and traced(tab) == 0
}

test "the route so far is listed, and goes back to any of its spots" {
  tab = open_tab("/")
  choose(tab, solution[..6])
  expect tab.texts(css(".trail button"))
    == ["doormat", "teddy", "paint", "mud", "tulips", "teddy", "bath"]
  tab.click("Back to the teddy, after 5 steps")
  expect heading(tab) == "At the teddy" and traced(tab) == 5
}

test "resting on a turning picks out its track" {
  tab = open_tab("/")
  choose(tab, solution[..3])
  tab.hover("To the tulips")
  expect (tab.attribute(css(".considered"), "d") else "").ends_with("1000.0 206.0")
  tab.hover("Undo")
  expect tab.count(css(".considered")) == 0
}

test "the legend shows a stain's shades in order" {
  expect open_tab("/").texts(css(".stains figcaption")) == ["fresh", "fading", "faint", "clean"]
}

import test_tabs { BrowserTab, css, open_tab }
import ./cases
import ./clues { Stretch }
import ./playing { choose, heading, prize, solution, traced }

with test_tabs

test "a turning lists every untraced track, with its prints" {
  tab = open_tab("/")
  expect heading(tab) == "Start on the doormat" and tab.is_visible("0 of 11 stretches traced")
  choose(tab, ["teddy", "paint", "mud"])
  expect heading(tab) == "At the mud" and traced(tab) == 3
  expect tab.texts(css(".arrival")) == ["Arrived with fresh paint prints"]
  choices = tab.texts(css(".choices small"))
  expect choices.map(it => it.cut('.').0.trim())
    == ["fresh mud, heading there", "fresh flour, coming back", "fresh mud, heading there"]
  turns = [1, 2, 3].map(
    row => tab.attribute(css(".choices li:nth-child({row}) .prints > g"), "transform") else ""
  )
  expect turns == ["rotate(0)", "rotate(180)", "rotate(0)"]
  expect choices[1].ends_with(
    "It lies on top of the track between the teddy and the tulips. "
      + "It lies under the track between the basket and the cat. "
      + "It lies under the track between the mud and the cat."
  )
}

test "Undo takes back one step, and Start over all of them" {
  tab = open_tab("/")
  expect tab.is_disabled("Undo") and tab.is_disabled("Start over")
  choose(tab, solution[..3])
  tab.click("Undo")
  expect heading(tab) == "At the paint" and traced(tab) == 2
  tab.click("Start over")
  expect heading(tab) == "Start on the doormat" and traced(tab) == 0
}

test "the route so far is listed, and goes back to any of its spots" {
  tab = open_tab("/")
  choose(tab, solution[..6])
  expect tab.texts(css(".trail button"))
    == ["doormat", "teddy", "paint", "mud", "tulips", "teddy", "bath"]
  tab.click("Back to the teddy, after 5 steps")
  expect heading(tab) == "At the teddy" and traced(tab) == 5
}

test "resting on a turning picks out its track" {
  tab = open_tab("/")
  choose(tab, solution[..3])
  tab.hover("To the tulips")
  expect (tab.attribute(css(".considered"), "d") else "").ends_with("1000.0 206.0")
  tab.hover("Undo")
  expect tab.count(css(".considered")) == 0
}

test "the legend shows a stain's shades in order" {
  expect open_tab("/").texts(css(".stains figcaption")) == ["fresh", "fading", "faint", "clean"]
}

// For someone who can't see the board, these words are the only clues.
test "at every turning of a scuffed case, the notebook says just what each track shows" {
  set_time_limit(120s)
  case = cases.generate(:menace, 8)
  (evidence, walk) = (case.mystery.evidence, case.mystery.real_walk)
  tab = open_tab("/?level=menace&case=8")
  for at, taken in walk {
    ahead = walk[at..].filter(it => it.from == taken.from or it.to == taken.from)
    expect tab.count(css(".choices button")) == ahead.size
    for step in ahead {
      (stretch, is_onward) = (evidence.stretches[step.stretch], step.from == taken.from)
      button =
        ".choices [aria-label='To the {(if is_onward { step.to } else { step.from }).label}']"
      toes = if stretch.is_scuffed {
        "scuffed"
      } else if is_onward {
        "heading there"
      } else {
        "coming back"
      }

      said = tab.texts(css("{button} small"))[0]
      expect said.cut('.').0.trim() == "{stretch.prints.label()}, {toes}"
      expect tab.count(css("{button} [href='#scuff']")) == if stretch.is_scuffed { 2 } else { 0 }
      turn = tab.attribute(css("{button} .prints > g"), "transform")
      expect turn == if toes == "coming back" { "rotate(180)" } else { "rotate(0)" }
      for other, crossed in evidence.stretches {
        name = words.track_name(crossed)
        expect said.contains("on top of {name}.")
          == case.crossings.any(it => it.top == step.stretch and it.under == other)
        expect said.contains("under {name}.")
          == case.crossings.any(it => it.top == other and it.under == step.stretch)
      }
    }

    choose(tab, [taken.to.label])
  }
}

test "a track's name doesn't say which way it was walked" (stretch: Stretch) {
  expect words.track_name(stretch)
    == words.track_name(Stretch { ..stretch, from: stretch.to, to: stretch.from })
}

fn prints_ahead(tab: BrowserTab) -> List<Text> {
  tab.texts(css(".choices button")).map(it => it.cut('.').0.trim())
}

test "README.md's example runs as shown" {
  set_time_limit(120s)
  tab = open_tab("/?level=puppy&case=1")
  expect prints_ahead(tab).size == 1
  choose(tab, ["teddy"])
  expect prints_ahead(tab) == [
    "To the bath faint mud, heading there",
    "To the paint clean, heading there",
    "To the tulips fading mud, coming back",
  ]
  choose(tab, ["paint", "mud"])
  expect prints_ahead(tab) == [
    "To the cat fresh mud, heading there",
    "To the flour fresh flour, coming back",
    "To the tulips fresh mud, heading there",
  ]
  expect tab.has_text("To the cat", "on top of the track between the teddy and the tulips")
  choose(tab, ["tulips"])
  for place in ["teddy", "bath", "cake", "flour", "mud", "cat", "basket"] {
    expect prints_ahead(tab).size == 1
    choose(tab, [place])
  }

  tab.click("Skip to the verdict")
  expect heading(tab) == "The cake fell after the bath" and prize(tab) == "3 bones earned"
}

import test_tabs { BrowserTab, css, open_tab, role }
import ./playing { choose, heading, traced }

with test_tabs

fn words_of(tab: BrowserTab) -> List<Text> { tab.texts(css("[role=alert] p")) }

fn ringed(tab: BrowserTab) -> Point {
  x = tab.attribute(css(".board .clue"), "cx")?.to_float() else panic("nothing is ringed")
  y = tab.attribute(css(".board .clue"), "cy")?.to_float() else panic("nothing is ringed")
  Point(x, y)
}

test "a track taken too soon is shown the crossing that it lies on top of" {
  tab = open_tab("/")
  choose(tab, ["teddy", "paint", "mud", "cat"])
  expect tab.count(role(:alert)) == 0
  choose(tab, ["basket"])
  expect heading(tab) == "That track came later"
  expect tab.texts(css("[role=alert] p")) == [
    "The first problem is at step 4",
    "You went from the mud to the cat too soon. Those prints lie on top of the track between the "
      + "teddy and the tulips, which you hadn't traced yet.",
  ]
  expect ringed(tab).distance_to(Point(680.0, 205.0)) < 20.0
  expect tab.count(css(".board .yarn")) == 3
  expect traced(tab) == 3 and tab.is_visible("3 of 11 stretches traced")

  // The two tracks are lit, and the close-up is centered on their crossing.
  lit = [1, 2].map(nth => tab.attribute(css(".lit:nth-of-type({nth})"), "d") else "")
  expect lit[0].starts_with("M1000.0 206.0") and lit[0].ends_with("548.0 530.0")
  expect lit[1].starts_with("M768.0 268.0") and lit[1].ends_with("492.0 318.0")
  corner = ringed(tab) - Point(105.0, 80.0)
  expect tab.attribute(css(".close-up"), "viewBox") == "{corner.x} {corner.y} 210 160"

  tab.click("Try again from the mud")
  expect heading(tab) == "At the mud" and traced(tab) == 3 and tab.count(css(".clue")) == 0
}

test "the wrong stain is shown at the spot where the prints change, before any later mistake" {
  tab = open_tab("/")
  choose(tab, ["teddy", "bath", "cake", "flour", "mud", "cat", "basket"])
  expect tab.texts(css("[role=alert] p")) == [
    "The first problem is at step 2",
    "You went from the teddy to the bath along faint mud prints. The paws arrived clean, so they "
      + "should be clean.",
  ]
  expect ringed(tab) == position(:teddy)
}

test "a wrong stain is explained by what the paws arrived with, or by the spill that they left" {
  set_time_limit(120s)
  tab = open_tab("/?level=puppy&case=2")
  choose(tab, ["flour", "cake", "food bowl", "bath", "slippers", "mud", "basket"])
  expect words_of(tab)[..2] == [
    "The first problem is at step 4",
    "You went from the food bowl to the bath along fading paint prints. The paws arrived with "
      + "fading flour, so they should be faint flour.",
  ]
  tab.visit("/?level=menace&case=1")
  choose(tab, ["flour", "cat", "teddy", "paint", "flour", "basket"])
  expect words_of(tab)[..2] == [
    "The first problem is at step 2",
    "You went from the flour to the cat along fading mud prints. The flour coats every paw, so "
      + "they should be fresh flour.",
  ]
}

test "a track taken backward is shown its toes" {
  tab = open_tab("/")
  choose(tab, ["teddy", "tulips", "mud", "cat", "basket"])
  expect heading(tab) == "The toes point the other way"
  expect tab.is_visible(
    "You went from the teddy to the tulips, but these prints lead from the tulips to the teddy."
  )
  case = cases.generate(:puppy, 1)
  expect case.curves[4].distance_to(ringed(tab)) < 0.1
  expect case.crossings.all(it => it.point.distance_to(ringed(tab)) > 60.0)
}

test "a short cut to the basket is shown a track that it missed" {
  tab = open_tab("/?level=menace&case=1")
  choose(tab, ["flour", "basket"])
  expect tab.texts(css("[role=alert] p"))
    == ["You reached the basket without tracing the track between the flour and the paint."]
  expect tab.count(css(".board .lit")) == 1
  tab.click("Try again from the flour")
  expect heading(tab) == "At the flour" and traced(tab) == 1
}

test "when the step at fault was the only way on, trying again goes back to a real turning" {
  tab = open_tab("/?level=rascal&case=2")
  for _ in 0..12 { tab.press("1") }
  expect tab.is_visible("The first problem is at step 6") and tab.count(css(".board .yarn")) == 5
  tab.click("Try again from the mud")
  expect traced(tab) == 3
}

const astray_at_the_mud: List<Text> = ["flour", "cat", "mud", "slippers", "bath", "teddy"]

test "trying again goes back past a turning from which no way works" {
  set_time_limit(120s)
  tab = open_tab("/?level=scamp&case=68")
  choose(tab, astray_at_the_mud + ["slippers", "cake", "food bowl", "basket"])
  expect heading(tab) == "It isn't nap time yet"
  expect tab.texts(css(".entry button")) == ["Try again from the mud"]
  expect words_of(tab)[1..]
    == ["No route can be finished after step 4, from the mud to the slippers."]
  tab.click("Try again from the mud")
  expect tab.texts(css(".trail button")) == ["doormat", "flour", "cat", "mud"]
}

test "a rejection names the first clue, and then the wrong turning that came before it" {
  set_time_limit(120s)
  tab = open_tab("/?level=scamp&case=68")
  choose(tab, astray_at_the_mud)
  choose(tab, ["paint", "ball", "teddy", "slippers", "cake", "food bowl", "basket"])
  expect heading(tab) == "That track came later"
  expect words_of(tab)[0] == "The first problem is at step 8"
  expect words_of(tab)[2..]
    == ["No route can be finished after step 4, from the mud to the slippers."]
  tab.click("Try again from the mud")
  expect tab.texts(css(".trail button")) == ["doormat", "flour", "cat", "mud"]
}

test "trying again keeps what the route shares with either of two solutions" {
  set_time_limit(120s)
  endings: List<(List<Text>, Int)> = [
    (["cat", "basket"], 16),
    (["ball", "bone", "cat", "basket"], 18),
  ]
  (ending, kept) = endings[each(0, 1)]
  tab = open_tab("/?level=menace&case=7")
  choose(tab, ["flour", "mud", "paint", "gnome", "ball", "tulips", "bone", "mud", "teddy"])
  choose(tab, ["flour", "cat", "teddy", "laundry", "bath", "slippers"])
  choose(tab, ending)
  expect words_of(tab).size > 0 and not words_of(tab).any(it => it.contains("No route"))
  tab.click("Try again from the cat")
  expect heading(tab) == "At the cat" and traced(tab) == kept
}

test "a route that only missed a stretch is counted as far as its yarn, short of the basket" {
  set_time_limit(120s)
  tab = open_tab("/?level=menace&case=1")
  choose(tab, ["flour", "basket"])
  expect heading(tab) == "It isn't nap time yet" and traced(tab) == 1
}

// Helpers for the page tests. Most of those play the first Puppy case, whose one solution is here.
import test_tabs { BrowserTab, css }

pub const solution: List<Text> = [
  "teddy", "paint", "mud", "tulips", "teddy", "bath", "cake", "flour", "mud", "cat", "basket",
]

pub fn choose(tab: BrowserTab, places: [Text]) {
  for place in places { tab.click("To the {place}") }
}

pub fn heading(tab: BrowserTab) -> Text { tab.texts(css(".notebook h3")).join(" | ") }

// How many stretches are traced, once the notebook and the yarn have been seen to agree.
pub fn traced(tab: BrowserTab) -> Int {
  count = tab.count(css(".board .prints > .yarn"))
  expect tab.texts(css(".progress span"))[0].starts_with("{count} of ")
  expect tab.attribute(css("progress"), "value") == "{count}"
  count
}

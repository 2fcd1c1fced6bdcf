// Helpers for the page tests. Most of those play the first Puppy case, whose one solution is here.
import test_tabs { BrowserTab, css }
import ./casebook { CaseId }
import ./clues { Stretch }
import ./spots { Spot }

pub const puppy_1 = CaseId { level: :puppy, number: 1 }

pub const solution: List<Text> = [
  "teddy", "paint", "mud", "tulips", "teddy", "bath", "cake", "flour", "mud", "cat", "basket",
]

pub fn choose(tab: BrowserTab, places: [Text]) {
  for place in places { tab.click("To the {place}") }
}

pub fn heading(tab: BrowserTab) -> Text { tab.texts(css(".notebook h3")).join(" | ") }

// How many stretches are traced, once the notebook and the yarn have been seen to agree.
pub fn traced(tab: BrowserTab) -> Int {
  count = tab.count(css(".board .prints > .yarn"))
  expect tab.texts(css(".progress span"))[0].starts_with("{count} of ")
  expect tab.attribute(css("progress"), "value") == "{count}"
  count
}

pub fn prize(tab: BrowserTab) -> Text { tab.name_of(css(".prize")) }
pub fn total(tab: BrowserTab) -> Text { tab.name_of(css(".total")) }

// Replaces the casebook, as another tab might, with one that has just this tracing and an arrow
// along each of these stretches. The text is written by hand, so as not to rely on the page's own.
pub fn store_tracing(tab: BrowserTab, id: CaseId, places: [Spot], arrows: [Stretch] = []) {
  names = places.map(it => "\"{it.name}\"").join(",")
  drawn = arrows.map(it => "\{\"from\":\"{it.from.name}\",\"to\":\"{it.to.name}\"}").join(",")
  notes = "\{\"places\":[{names}],\"arrows\":[{drawn}]}"
  tab.store(:local, "casebook", "\{\"notes\":\{\"{id.level.name}-{id.number}\":{notes}}}")
}

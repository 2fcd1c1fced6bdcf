import json
import random
import test_tabs { BrowserTab, css, open_blank_tab, open_tab, wait }
import ./playing { choose, heading, prize, solution, total, traced }

with test_tabs

test "a link opens its case, and a bad link opens the first" {
  tab = open_tab("/?level=scamp&case=7")
  expect tab.is_visible("Case 7") and tab.is_visible("0 of 16 stretches traced")
  tab.visit("/?level=scamp&case={each("0", "1000000", "seven")}")
  expect tab.address() == "/?level=puppy&case=1" and tab.is_disabled("Previous case")
}

test "a link with a level and no case opens that level's first unsolved case" {
  set_time_limit(120s)
  tab = open_blank_tab()
  tab.store(
    :local,
    "casebook",
    `{"latest":{"level":"scamp","number":9},"notes":{`
      + `"scamp-1":{"bones":1},"scamp-2":{"places":["bath"]},"scamp-3":{"bones":3}}}`,
  )
  for (link, opened) in [
    ("scamp", "scamp&case=2"), ("puppy", "puppy&case=1"), ("cat", "scamp&case=9"),
  ] {
    tab.visit("/?level={link}")
    expect tab.address() == "/?level={opened}"
  }
}

test "the last case has no next one, and a step makes it the latest, but a link or a hint doesn't" {
  set_time_limit(120s)
  last = "/?level=puppy&case=999999"
  tab = open_tab(last)
  expect tab.is_disabled("Following case")
  tab.click("Hint")
  tab.visit("/")
  expect tab.address() == "/?level=puppy&case=1"

  tab.visit(last)
  choose(tab, ["laundry", "cake", "bath", "teddy", "paint", "gnome", "teddy", "laundry", "paint"])
  choose(tab, ["mud", "basket"])
  tab.click("Skip to the verdict")
  expect heading(tab) == "The cake fell before the bath" and prize(tab) == "2 bones earned"
  expect tab.is_disabled("Next case")
  tab.visit("/")
  expect tab.address() == last
}

test "each case keeps its own tracing, even after a reload" {
  tab = open_tab("/")
  choose(tab, solution[..3])
  tab.click("Following case")
  expect tab.address() == "/?level=puppy&case=2" and traced(tab) == 0
  choose(tab, ["flour"])
  tab.visit("/")
  expect tab.is_visible("Pepper's afternoon") and heading(tab) == "At the flour"
  tab.click("Previous case")
  expect heading(tab) == "At the mud" and traced(tab) == 3
}

test "a rejection costs a bone, once, and a solved case pays once" {
  set_time_limit(120s)
  tab = open_tab("/")
  expect prize(tab) == "3 bones to earn"
  choose(tab, ["teddy", "paint", "mud", "cat", "basket"])
  tab.reload()
  tab.reload()
  expect heading(tab) == "That track came later" and prize(tab) == "2 bones to earn"
  tab.click("Try again from the mud")
  choose(tab, solution[3..])
  expect prize(tab) == "2 bones earned" and total(tab) == "2 bones in all"
  tab.click("Start over")
  choose(tab, solution)
  expect total(tab) == "2 bones in all"
}

test "changing level stops a replay, and opens the first case that isn't solved" {
  set_time_limit(120s)
  tab = open_tab("/")
  choose(tab, solution)
  tab.click("scamp")
  wait(1s)
  expect tab.address() == "/?level=scamp&case=1" and tab.count(css(".runner")) == 0
  tab.click("puppy")
  expect tab.is_visible("Case 2")
  tab.click("Previous case")
  expect heading(tab) == "The cake fell after the bath"
  tab.click("Next case")
  expect tab.is_visible("Case 2")
}

test "two tabs that take turns both keep their work" {
  (one, other) = (open_tab("/?level=puppy&case=1"), open_tab("/?level=puppy&case=2"))
  choose(one, ["teddy"])
  choose(other, ["flour"])
  choose(one, ["paint"])
  one.reload()
  other.reload()
  expect heading(one) == "At the paint" and heading(other) == "At the flour"
}

test "a tab that was left open on a case doesn't wipe out the tracing made in another" {
  (left_open, other) = (open_tab("/"), open_tab("/"))
  choose(other, solution[..9])
  left_open.press("1")
  other.reload()
  expect heading(other) == "At the cat" and traced(other) == 10
}

fn standing_of(tab: BrowserTab) -> Text {
  "{heading(tab)}, {tab.texts(css(".progress span, .trail button")).join(" ")}, {prize(tab)}"
}

test "moves that are shared between two tabs come to the same as in one" {
  set_time_limit(120s)
  (tabs, alone) = ([open_tab("/"), open_tab("/")], open_tab("/", browser: "alone"))
  var rng = random.new(each(0..3))
  for _ in 0..30 {
    key = rng.choice(["1", "1", "2", "2", "3", "backspace"]) else panic("there are keys")
    tabs[rng.below(2)].press(key)
    alone.press(key)
    for tab in tabs { expect standing_of(tab) == standing_of(alone) }
  }
}

test "a hint or a replay ends when another tab changes its tracing, and only then" {
  set_time_limit(120s)
  (one, other) = (open_tab("/"), open_tab("/"))
  choose(one, ["teddy", "bath", "cake"])
  one.click("Hint")
  other.click("Following case")
  choose(other, ["flour"])
  expect one.count(css(".hint")) == 1 and heading(one) == "At the cake"
  other.click("Previous case")
  other.click("Start over")
  expect one.count(css(".hint")) == 0 and traced(one) == 0

  choose(one, solution)
  expect one.count(css(".runner")) == 1
  other.click("Start over")
  expect one.count(css(".runner")) == 0 and traced(one) == 0
}

test "a tab that slept through another's moves catches up when it's shown" {
  tab = open_tab("/")
  tab.hide()
  tab.store(
    :local,
    "casebook",
    `{"notes":{"puppy-1":{"places":["teddy","paint"]}}}`,
    is_heard: false,
  )
  tab.show()
  expect heading(tab) == "At the paint"
}

test "a saved tracing is kept only as far as it follows the tracks" {
  tab = open_tab("/")
  choose(tab, solution[..3])
  tab.store(:local, "casebook", (tab.stored(:local, "casebook") else "").replace("paint", "gnome"))
  tab.reload()
  expect heading(tab) == "At the teddy" and traced(tab) == 1
}

// The text is what the first version of the page saved, so it mustn't be brought up to date.
test "a casebook that's already in a browser still means the same" {
  tab = open_blank_tab()
  tab.store(
    :local,
    "casebook",
    `{"latest":{"level":"scamp","number":2},"notes":{`
      + `"scamp-2":{"places":["bath","slippers"],"slips":1,"bones":0},`
      + `"puppy-1":{"places":[],"slips":0,"bones":3}}}`,
  )
  tab.visit("/")
  expect tab.address() == "/?level=scamp&case=2" and heading(tab) == "At the slippers"
  expect traced(tab) == 2 and prize(tab) == "2 bones to earn" and total(tab) == "3 bones in all"
}

test "a case can be played when nothing can be saved" {
  tab = open_blank_tab()
  tab.set_storage_full(true)
  tab.visit("/")
  choose(tab, solution[..2])
  expect heading(tab) == "At the paint"
  tab.click("Start over")
  tab.click("Put it back")
  expect heading(tab) == "At the paint"
}

test "clicking at random never breaks the page" {
  set_time_limit(120s)
  open_tab("/").run_random_steps(50)
}

fn hint_at(tab: BrowserTab) -> Text {
  tab.click("Hint")
  tab.texts(css(".hint p")).join(" | ")
}

test "a hint that's asked for again is free, and one at a new tracing isn't" {
  set_time_limit(120s)
  (tab, to_the_teddy) = (open_tab("/"), "So far, so good. The scent leads on to the teddy.")
  expect hint_at(tab) == to_the_teddy
  tab.reload()
  expect hint_at(tab) == to_the_teddy
  tab.click("Following case")
  tab.click("Previous case")
  expect hint_at(tab) == to_the_teddy
  choose(tab, ["teddy"])
  tab.click("Undo")
  expect hint_at(tab) == to_the_teddy and prize(tab) == "2 bones to earn"

  choose(tab, ["teddy"])
  tab.click("Hint")
  expect prize(tab) == "2 bones to earn"
  choose(tab, ["paint"])
  tab.click("Hint")
  expect prize(tab) == "1 bone to earn"
}

test "a route that's handed in again is rejected again, for free" {
  set_time_limit(120s)
  tab = open_tab("/")
  choose(tab, ["teddy", "paint", "mud", "cat", "basket"])
  rejection = tab.texts(css("[role=alert] > *"))
  expect rejection.size == 3 and rejection[0] == "The first problem is at step 4"
  for _ in 0..2 {
    tab.click("Undo")
    choose(tab, ["basket"])
    expect tab.texts(css("[role=alert] > *")) == rejection and prize(tab) == "2 bones to earn"
  }

  for drop in ["Start over", "Try again from the mud"] {
    tab.click(drop)
    tab.click("Put it back")
    expect tab.texts(css("[role=alert] > *")) == rejection and prize(tab) == "2 bones to earn"
    expect saved_notes(tab).slips == 1
  }
}

fn saved_notes(tab: BrowserTab) -> casebook.Notes {
  json.decode<Casebook>(tab.stored(:local, "casebook") else "\{}").notes_on(CaseId {})
}

// Play begins next to the basket, so that hints and rejections both come round again.
test "however a case is played, each different hint and rejection counts exactly once" {
  set_time_limit(300s)
  tabs = [open_tab("/?level=puppy&case=1"), open_tab("/?level=puppy&case=1")]
  choose(tabs[0], ["teddy", "paint", "mud", "cat"])
  var rng = random.new(each(0..3))
  var hinted = Set<List<Spot>>(), rejected = Set<List<Spot>>()
  for _ in 0..50 {
    tab = tabs[rng.below(2)]
    moves = ["1", "1", "1", "2", "backspace", "backspace", "h", "h", "reload", "look away"]
    move = moves[rng.below(moves.size)]
    match move {
      "reload" => tab.reload()
      "look away" => for button in ["Following case", "Previous case"] { tab.click(button) }
      else => tab.press(move)
    }

    kept = saved_notes(tab)
    if tab.count(css(".hint")) == 1 { hinted.add(kept.places) }
    if tab.count(css(".close-up")) == 1 { rejected.add(kept.places) }
    expect kept.slips == hinted.size + rejected.size
  }

  expect hinted.size > 1 and rejected.size > 0
}

// The text is from before the casebook said what had been paid for.
test "a rejection that an older casebook is showing has been paid for" {
  set_time_limit(120s)
  tab = open_blank_tab()
  tab.store(
    :local,
    "casebook",
    `{"notes":{"puppy-1":{"places":["teddy","paint","mud","cat","basket"],"slips":2,"bones":0}}}`,
  )
  tab.visit("/")
  tab.click("Undo")
  tab.reload()
  choose(tab, ["basket"])
  expect heading(tab) == "That track came later" and prize(tab) == "2 bones to earn"
}

fn is_offered(tab: BrowserTab) -> Bool { tab.is_visible("Put it back") }
fn trail(tab: BrowserTab) -> List<Text> { tab.texts(css(".trail button"))[1..] }

test "Start over can be put back, before a case is solved and after" {
  set_time_limit(120s)
  tab = open_tab("/")
  choose(tab, solution[..4])
  tab.click("Start over")
  tab.click("Put it back")
  expect trail(tab) == solution[..4] and not is_offered(tab)
  tab.reload()
  expect trail(tab) == solution[..4]

  tab.click("Start over")
  choose(tab, ["teddy"])
  expect not is_offered(tab)
  choose(tab, solution[1..])
  expect prize(tab) == "3 bones earned"
  tab.click("Start over")
  tab.click("Put it back")
  expect tab.is_visible("Case closed") and heading(tab) == "The cake fell after the bath"
  expect total(tab) == "3 bones in all"
}

test "the latest drop is the one that's put back, and going nowhere isn't a drop" {
  set_time_limit(120s)
  tab = open_tab("/")
  choose(tab, solution[..6])
  tab.click("Back to the bath, after 6 steps")
  expect not is_offered(tab)
  tab.click("Back to the tulips, after 4 steps")
  tab.click("Back to the paint, after 2 steps")
  tab.click("Back to the paint, after 2 steps")
  tab.click("Put it back")
  expect trail(tab) == solution[..4] and not is_offered(tab)
}

test "going back for a hint can be put back, even after another hint, and both stay paid for" {
  set_time_limit(120s)
  tab = open_tab("/")
  choose(tab, ["teddy", "bath", "cake"])
  tab.click("Hint")
  tab.click("Go back there")
  tab.click("Hint")
  tab.click("Put it back")
  expect trail(tab) == ["teddy", "bath", "cake"] and tab.count(css(".hint")) == 0
  expect saved_notes(tab).slips == 2
}

type Interruption = undo | step | reload | other_case | other_tab | other_tab_while_frozen

test "the offer ends with any change to the tracing, with another case, and with a reload" {
  set_time_limit(120s)
  (tab, other) = (open_tab("/?level=puppy&case=1"), open_tab("/?level=puppy&case=1"))
  choose(tab, solution[..4])
  tab.click("Back to the paint, after 2 steps")
  expect is_offered(tab) and not is_offered(other)
  match Interruption.all[each(0..6)] {
    :undo => tab.click("Undo")
    :step => choose(tab, ["mud"])
    :reload => tab.reload()
    :other_case => {
      tab.click("Following case")
      expect not is_offered(tab)
      tab.click("Previous case")
    }
    :other_tab => other.click("Start over")
    :other_tab_while_frozen => {
      // The other tab takes a step and takes it back, and this one hears of neither.
      elsewhere = open_blank_tab(browser: "elsewhere")
      elsewhere.store(:local, "casebook", tab.stored(:local, "casebook"))
      elsewhere.visit("/")
      choose(elsewhere, ["mud"])
      elsewhere.click("Undo")
      tab.hide()
      tab.store(:local, "casebook", elsewhere.stored(:local, "casebook"), is_heard: false)
      tab.show()
    }
  }

  before = standing_of(tab)
  expect not is_offered(tab)
  tab.press("p")
  expect standing_of(tab) == before
}

test "the offer outlasts another tab's work on another case, and what's put back reaches all tabs" {
  set_time_limit(120s)
  (tab, other) = (open_tab("/"), open_tab("/"))
  choose(tab, solution[..4])
  tab.click("Start over")
  other.click("Following case")
  choose(other, ["flour"])
  other.click("Previous case")
  tab.click("Put it back")
  expect trail(other) == solution[..4]
  other.click("Following case")
  expect trail(other) == ["flour"]
}

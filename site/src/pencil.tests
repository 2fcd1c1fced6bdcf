import json
import test_tabs { BrowserTab, css, open_blank_tab, open_tab, role }
import ./casebook { CaseId, Casebook, Notes }
import ./playing { choose, heading, traced }

with test_tabs

const menace = "/?level=menace&case=1"
const switch = role(:switch, "Pencil")

fn is_on(tab: BrowserTab) -> Bool { tab.count(css(".guesses")) == 1 and tab.is_checked(switch) }

fn is_off(tab: BrowserTab) -> Bool {
  tab.count(css(".guesses")) == 0 and not tab.is_checked(switch)
}

fn prize(tab: BrowserTab) -> Text { tab.name_of(css(".prize")) }

// In Menace 1, the fifth row is for the gnome and the paint, and the sixth for the mud and the
// slippers.
fn row(nth: Int) -> Text { css(".guesses li:nth-child({nth}) button") }
fn guesses(tab: BrowserTab) -> List<Text> { tab.texts(css(".guesses .drawn")) }

test "the pencil lists the scuffed tracks alphabetically, and works by keyboard alone" {
  set_time_limit(120s)
  tab = open_tab(menace)
  expect is_off(tab)
  tab.key_down("a")
  tab.key_repeat("a")
  tab.key_up("a")
  expect tab.texts(css(".guesses span")) == [
    "cat and flour", "cat and food bowl", "food bowl and laundry", "food bowl and slippers",
    "gnome and paint", "mud and slippers",
  ]
  tab.focus(switch)
  for _ in 0..6 { tab.press("tab") }
  for state in ["arrow toward the mud", "arrow toward the slippers", "no arrow"] {
    tab.press("enter")
    expect tab.is_focused("mud and slippers: {state}")
  }

  tab.press("shift+tab")
  tab.press("space")
  expect guesses(tab) == ["toward the gnome"]

  // The keys work as ever, even from the switch.
  tab.press_in(switch, "1")
  expect heading(tab) == "At the flour" and is_on(tab)
  tab.press_in(switch, "backspace")
  tab.press_in(switch, "a")
  expect traced(tab) == 0 and is_off(tab)
}

test "a level with no scuffs has no pencil" {
  set_time_limit(120s)
  tab = open_tab("/?level={each("puppy", "scamp", "rascal")}&case=1")
  before = tab.screen()
  tab.press("a")
  expect tab.count(switch) == 0 and tab.screen() == before
}

test "the pencil goes off at the basket, in another case and on a reload" {
  set_time_limit(120s)
  (tab, other) = (open_tab(menace), open_tab(menace))
  choose(tab, ["flour"])
  for way in ["basket", "other tab", "put back", "other case", "reload"] {
    if way == "put back" {
      choose(tab, ["basket"])
      tab.click("Try again from the flour")
    }

    tab.click(switch)
    expect is_on(tab) and is_off(other)
    match way {
      "basket" => choose(tab, ["basket"])
      "other tab" => choose(other, ["basket"])
      "put back" => tab.click("Put it back")
      "other case" => for button in ["Following case", "Previous case"] { tab.click(button) }
      else => tab.reload()
    }

    if heading(tab) != "At the flour" {
      tab.press("a")
      expect tab.count(switch) == 0
      tab.click("Undo")
    }

    expect is_off(tab)
  }
}

test "a turning says whether its arrow points there or back, and a wrong one blocks nothing" {
  set_time_limit(120s)
  tab = open_tab(menace)
  choose(tab, ["flour", "paint", "ball", "tulips", "mud"])
  tab.click(switch)
  for said in [
    ", your arrow points back",
    ", your arrow points there",
    "",
    ", your arrow points back",
  ] {
    tab.click(row(6))
    turning = tab.texts(css("[aria-label='To the slippers'] small"))[0]
    expect turning.cut('.').0.trim() == "fresh mud, scuffed{said}"
  }

  expect tab.texts(css(".choices small")).count(it => it.contains("arrow")) == 1
  choose(tab, ["slippers"])
  expect traced(tab) == 6 and prize(tab) == "3 bones to earn"
}

test "arrows end neither a hint nor an offer, and two tabs share them" {
  set_time_limit(5m)
  tab = open_tab(menace)
  choose(tab, ["flour", "paint", "ball"])
  for control in ["Start over", "Hint", switch, row(5)] { tab.click(control) }
  expect tab.texts(css(".hint p")) == ["So far, so good. The scent leads on to the flour."]
  tab.click("Put it back")

  other = open_tab(menace)
  for control in [switch, row(6)] { other.click(control) }
  both: List<Text> = ["toward the gnome", "toward the mud"]
  for either in [tab, other] { expect guesses(either) == both and traced(either) == 3 }

  for control in ["Following case", switch] { tab.click(control) }
  expect is_on(tab) and guesses(tab).is_empty()
  tab.click("Previous case")
  tab.reload()
  expect is_off(tab) and prize(tab) == "2 bones to earn"
  tab.click(switch)
  expect guesses(tab) == both
}

test "a tab that hasn't heard of another's arrow and step loses neither, whatever it does next" {
  set_time_limit(120s)
  (tab, elsewhere) = (open_tab(menace), open_tab(menace, browser: "elsewhere"))
  for control in [switch, row(5), "To the flour"] { elsewhere.click(control) }
  tab.click(switch)
  tab.store(:local, "casebook", elsewhere.stored(:local, "casebook"), is_heard: false)
  is_marking = each(true, false)
  tab.click(if is_marking { row(6) } else { "To the flour" })
  expect heading(tab) == "At the flour"
  expect guesses(tab).join(", ")
    == "toward the gnome{if is_marking { ", toward the mud" } else { "" }}"
}

// The text is from before there were arrows.
test "an arrow leaves an older casebook's tracing, payments and bones as they were" {
  set_time_limit(120s)
  old_text = `{"latest":{"level":"menace","number":1},"notes":{"menace-1":`
    + `{"places":["flour"],"slips":1,"bones":2,"paid_for":[["flour","basket"]],"revision":7}}}`
  tab = open_blank_tab()
  tab.store(:local, "casebook", old_text)
  tab.visit("/")
  for control in [switch, row(6)] { tab.click(control) }
  book = json.decode<Casebook>(tab.stored(:local, "casebook") else "")
  expect book.notes_on(CaseId { level: :menace }) == Notes {
    places: [:flour],
    slips: 1,
    bones: 2,
    paid_for: [[:flour, :basket]],
    revision: 7,
    arrows: [arrows.Arrow { from: :slippers, to: :mud }],
  }
}

import test_tabs { BrowserTab, css, open_tab, wait }
import ./playing { choose, heading, prize, solution, traced }

with test_tabs

test "the number keys take the turnings as they're listed, and Backspace takes one back" {
  set_time_limit(120s)
  tab = open_tab("/")
  for key in ["2", "1", "2", "1"] { tab.press(key) }
  expect heading(tab) == "At the mud" and traced(tab) == 3
  tab.press("backspace")
  expect heading(tab) == "At the paint"
  tab.press("h")
  tab.press("h")
  tab.press("h")
  expect tab.count(css(".hint")) == 1 and prize(tab) == "2 bones to earn"
}

test "a number key that's held down takes just one turning" {
  set_time_limit(120s)
  tab = open_tab("/")
  tab.key_down("1")
  tab.key_repeat("1")
  expect traced(tab) == 1
}

// The tooltips that show as the Tab key goes once round the page.
fn tips_by_tab(tab: BrowserTab) -> List<Text> {
  var tips = List<Text>()
  for _ in 0..=tab.count(css("button, [tabindex]")) {
    tab.press("tab")
    wait(1s)
    tips.append(tab.texts(css("[role=tooltip]")))
  }

  tips
}

test "the keyboard can find out that a rejection costs bones" {
  set_time_limit(120s)
  expect tips_by_tab(open_tab("/")).has("3 bones to earn. Hints and rejected routes cost bones.")
}

test "whatever has a tooltip can be reached by the keyboard, at every stage of a case" {
  set_time_limit(120s)
  tab = open_tab("/")
  stages: List<List<Text>> = [["teddy"], ["teddy", "paint", "mud", "cat", "basket"], solution]
  choose(tab, stages[each(0..3)])
  expect tab.count(css("[data-tip]")) > 0
  expect tab.count(css("[data-tip]:not(button, [tabindex='0'])")) == 0
}

test "the keyboard can put a tracing back, by its key or by its button" {
  set_time_limit(120s)
  tab = open_tab("/")
  choose(tab, ["teddy", "paint"])
  tab.press_in("Start over", "enter")
  tab.press("p")
  expect traced(tab) == 2
  tab.press_in("Start over", "enter")
  tab.press("shift+tab")
  expect tab.is_focused("Put it back")
  tab.press("enter")
  expect traced(tab) == 2
}

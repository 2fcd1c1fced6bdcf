import test_tabs { BrowserTab, css, open_tab, role }
import ./casebook { CaseId }
import ./cases
import ./floor_plan { position }
import ./playing { choose, heading, store_tracing }
import ./pointing { board, is_turned, open_touch_screen, slide_to, tap_along, touch }
import ./viewing { is_in_view, screens, small_screens, swipes_to }

with test_tabs

test "the page fits any screen" {
  set_time_limit(120s)
  tab = open_tab("/?level=puppy&case=999999")
  for (across, down) in [(320, 568), (390, 844), (667, 375), (820, 1180), (1024, 768)] {
    tab.resize(across, down)
    expect not tab.overflows_horizontally(css("html"))
    expect not tab.overflows_horizontally(css(".notebook"))
  }
}

// The board.

test "on a phone the board is turned, and a finger traces what's under it" {
  set_time_limit(120s)
  tab = open_touch_screen("/", size: (390, 844))
  expect tab.attribute(css(".board"), "viewBox") == "0 0 720 1080"
  tab.tap(css(".board .spot.teddy"))
  tab.tap(css(".board .spot.paint"))
  expect heading(tab) == "At the paint"

  tab.resize(844, 390)
  expect tab.attribute(css(".board"), "viewBox") == "0 0 1080 720"
  tab.tap(css(".board .spot.mud"))
  expect heading(tab) == "At the mud"
}

test "on a phone's side, the whole board is in view at once" {
  set_time_limit(120s)
  tab = open_touch_screen("/?level=menace&case={each(1, 999_999)}", size: (844, 390))
  expect tab.bounding_box(board).height > 320.0
  for size in [(844, 390), (844, 320), (667, 375), (740, 360), (932, 430)] {
    tab.resize(size.0, size.1)
    expect is_in_view(tab, board, size)
  }
}

test "on a small screen the whole board opens in view, and a finger can reach the notebook" {
  set_time_limit(120s)
  size = each(small_screens)
  tab = open_touch_screen("/", size: size)
  for address in ["/?level=menace&case=1", "/?level=puppy&case=1"] {
    tab.visit(address)
    expect is_in_view(tab, board, size) and not tab.overflows_horizontally(css("html"))
    expect swipes_to(tab, "Hint", size) and swipes_to(tab, css(".choices"), size)
    expect swipes_to(tab, board, size) and heading(tab) == "Start on the doormat"
  }

  touch(tab, position(:doormat))
  for step in cases.generate(:puppy, 1).mystery.real_walk { slide_to(tab, position(step.to)) }

  tab.finger_up()
  expect tab.is_visible("11 of 11 stretches traced")
}

// These lie on both sides of each length at which the layout changes.
const lengths: List<Int> = [320, 360, 468, 500, 501, 550, 639, 640, 641, 700, 701, 850, 1024, 1366]

test "on any touch screen, held either way, the whole board is in view and as large as fits" {
  set_time_limit(120s)
  across = each(lengths)
  tab = open_touch_screen("/?level=puppy&case=999999", size: (across, 800))
  for down in lengths {
    if max(across, down) < 550 { continue }
    tab.resize(across, down)
    expect is_in_view(tab, board, (across, down)) and not tab.overflows_horizontally(css("html"))
    (box, notebook) = (tab.bounding_box(board), tab.bounding_box(css(".notebook")))
    is_beside = notebook.x > box.x + box.width
    right = if is_beside { notebook.x + notebook.width } else { box.x + box.width }
    expect F64(down) - (box.y + box.height) < 4.0 or F64(across) - (right - box.x) <= 32.0
    if across >= 640 and down <= 468 { expect is_beside }
    expect not tab.overflows_horizontally(css(".notebook"))
  }
}

// On the first three there's hardly a pixel to spare under the board.
test "where the board has room to fill the screen's width, it gives none of that up" {
  set_time_limit(120s)
  tab = open_touch_screen("/", size: (390, 800))
  boards: List<(Int, Int, F64)> = [
    (390, 663, 374.0), (640, 481, 624.0), (1192, 630, 816.0), (744, 1040, 728.0),
    (1024, 690, 648.0),
  ]
  for (across, down, wide) in boards {
    tab.resize(across, down)
    expect is_in_view(tab, board, (across, down)) and tab.bounding_box(board).width == wide
  }
}

test "the notebook goes under the board, and the board turns, at just these sizes" {
  set_time_limit(120s)
  tab = open_touch_screen("/?level=menace&case=1")
  for (across, down, is_under) in [
    (639, 360, true), (640, 469, true), (640, 468, false), (641, 469, false),
  ] {
    tab.resize(across, down)
    (box, notebook) = (tab.bounding_box(board), tab.bounding_box(css(".notebook")))
    expect (notebook.y > box.y + box.height) == is_under
    expect (notebook.x > box.x + box.width) == not is_under
  }

  for (across, down, turns) in [
    (700, 850, true), (600, 650, true), (701, 850, false), (600, 649, false),
  ] {
    tab.resize(across, down)
    expect is_turned(tab) == turns
  }
}

// The header.

test "on any screen, the page says what costs bones before the first move" {
  set_time_limit(120s)
  size = screens[each(0..5)]
  tab = open_touch_screen("/?level=menace&case=1", size: size)
  expect is_in_view(tab, css("p", text: "Hints and rejected routes cost bones."), size)
}

test "on a small phone's side, the bones don't cover the button for the next case" {
  set_time_limit(120s)
  tab = open_touch_screen("/", size: (667, 375))
  expect not tab.bounding_box(css(".total")).overlaps(tab.bounding_box("Following case"))
}

test "at any width, nothing in the header lies on anything else" {
  set_time_limit(120s)
  tab = open_touch_screen("/?level=puppy&case=999999", size: (320, 375))
  for down in [375, 900] {
    for across in 320..=760 by 20 {
      tab.resize(across, down)
      boxes = tab.bounding_boxes(css("header :is(h1, p, button, .case-number, .total)"))
      for at, box in boxes { expect not boxes[..at].any(other => other.overlaps(box)) }
    }
  }
}

// On none of these is there room for a wider picker to take another row.
test "the header has room for five levels, with the whole board under it" {
  set_time_limit(120s)
  (size, number) = each(((390, 664), 999_999), ((360, 640), 10), ((375, 667), 1000))
  tab = open_touch_screen("/?level=puppy&case={number}", size: size)
  expect is_in_view(tab, board, size)
  for level in ["puppy", "scamp", "rascal", "menace", "outlaw"] {
    expect is_in_view(tab, level, size) and not tab.overflows_horizontally(level)
  }
}

// The notebook.

// The classes of its parts, from the top down.
fn notebook_order(tab: BrowserTab) -> Text {
  parts = ["title", "progress", "tools", "pencil", "choices", "rejection", "diary"]
  shown = parts.filter(it => tab.count(css(".notebook .{it}")) == 1)
  shown
    .sorted_by(it => tab.bounding_box(css(".notebook .{it}")).y.to_int_clamped(-9999, 9999))
    .join(" ")
}

// A screen, and its notebook's order at a turning and after a rejection.
const notebook_orders: List<((Int, Int), Text, Text)> = [
  ((1280, 800), "title progress tools pencil choices", "title progress tools rejection"),
  ((844, 390), "title progress tools pencil choices", "rejection title progress tools"),
  ((390, 800), "tools pencil choices title progress", "tools rejection title progress"),
  ((320, 568), "tools pencil choices title progress", "tools rejection title progress"),
]

test "the notebook's parts come in the order that suits the screen, with a closed case's tools last" {
  set_time_limit(120s)
  (size, at_a_turning, when_rejected) = each(notebook_orders)
  tab = open_touch_screen("/?level=menace&case=1", size: size)
  expect notebook_order(tab) == at_a_turning
  choose(tab, ["flour", "basket"])
  expect notebook_order(tab) == when_rejected

  walk = cases.generate(:menace, 1).mystery.real_walk
  store_tracing(tab, CaseId { level: :menace }, walk.map(step => step.to))
  tab.scroll_by(css("html"), 0.0, tab.bounding_box(css(".diary")).y)
  expect notebook_order(tab)
    == if size.0 > size.1 { "title progress diary tools" } else { "diary title progress tools" }
}

test "a phone shows an Outlaw's header, its whole board and the pencil, all at once" {
  set_time_limit(120s)
  size = each((390, 800), (844, 390))
  tab = open_touch_screen("/?level=outlaw&case=1", size: size)
  parts = ["puppy", "scamp", "rascal", "menace", "outlaw"].list()
    + [css(".case-number"), css(".total"), board, css(".pencil label")]
  for at, part in parts {
    expect is_in_view(tab, part, size)
    expect not parts[..at].any(other => tab.bounding_box(other).overlaps(tab.bounding_box(part)))
  }

  tab.tap(role(:switch, "Pencil"))
  expect tab.count(css(".guesses button")) == 20 and is_in_view(tab, board, size)
  expect is_in_view(tab, css(".pencil label"), size) and not tab.overflows_horizontally(css("html"))
}

test "on a phone, each of a hint's reasons can be read whole, with no scrolling sideways" {
  set_time_limit(120s)
  size = each((390, 800), (844, 390), (320, 568))
  tab = open_touch_screen("/?level=outlaw&case=1", size: size)
  tap_along(tab, [:teddy, :cat, :mud])
  tab.tap("Hint")
  expect tab.count(css(".reason")) == 4 and not tab.overflows_horizontally(css("html"))
  for row in [1, 2, 4, 5] {
    button = ".choices li:nth-child({row}) button"
    reason = css("{button} .reason")
    tab.scroll_by(css("body"), 0.0, tab.bounding_box(reason).y - 100.0)
    expect is_in_view(tab, reason, size) and not tab.overflows_horizontally(css(button))
    (box, whole) = (tab.bounding_box(reason), tab.bounding_box(css(button)))
    expect box.y + box.height <= whole.y + whole.height
    expect not tab.bounding_boxes(css("{button} :is(svg, .way, small)")).any(it => it.overlaps(box))
  }
}

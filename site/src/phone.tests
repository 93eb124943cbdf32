// The page on narrow screens.
import test_tabs { BrowserTab, css, open_tab }
import ./pages { drafted, first_years, open_save, save_of, text_of, thriving_save, wait_run_years }
import ./rules/family { Family }
import ./rules/steward { play_well }

with test_tabs

const narrowest: (Int, Int) = (320, 640)

// Each of the parts lies between the two sides of the frame.
fn expect_inside(tab: BrowserTab, frame: Str, parts: Str) {
  outer = tab.bounding_box(css(frame))
  for inner in tab.bounding_boxes(css("{frame} :is({parts})")) {
    expect outer.x <= inner.x and inner.x + inner.width <= outer.x + outer.width
  }
}

fn expect_budget_to_fit(tab: BrowserTab) {
  expect not tab.overflows_horizontally(css("html"))
  expect_inside(tab, ".desk", "button, input, .amount, .change, p")
  expect_inside(tab, ".segmented", "button")
  expect not tab.overflows_horizontally(css(".budget button"))
}

test "the budget fits a screen that's 320 pixels wide" {
  set_time_limit(120s)
  tab = open_save(
    first_years(thriving_save, each(0, 50)),
    size: narrowest,
    has_touch: each(true, false),
  )
  expect_budget_to_fit(tab)
  expect tab.texts(css(".segmented button")) == ["Equally", "By goats", "By hands", "By need"]
}

// These are the narrowest screen, common phones, and each side of where the styles change.
const widths: List<Int> = [
  320, 336, 344, 351, 352, 359, 360, 375, 383, 384, 390, 576, 577, 959, 960,
]

test "every panel holds its parts at any width, however large the sums are" {
  set_time_limit(120s)
  tab = open_save(first_years(thriving_save, 50), size: narrowest, has_touch: each(true, false))
  for line in ["fences", "fodder", "presses", "dividend"] {
    tab.type(css("#spend-{line}"), "18000")
  }

  tab.type("Pledge to Amghar", "30000")
  for width in widths {
    tab.resize(width, 640)
    expect_budget_to_fit(tab)
    expect_inside(tab, ".masthead", "h1, button, li")
    expect_inside(tab, "[role=tablist]", "[role=tab]")
    expect not tab.overflows_horizontally(css(".panel, .household, .hopes li"))
  }

  tab.click(css(".household:first-child .name"))
  for width in widths {
    tab.resize(width, 640)
    expect_inside(tab, ".weighing", "table")
  }
}

fn expect_on_screen(tab: BrowserTab, selector: Str) {
  box = tab.bounding_box(css(selector))
  expect 0.0 <= box.x and box.x + box.width <= 320.0
  expect not tab.overflows_horizontally(css("html, {selector}"))
}

test "each record, dialog and notice fits the narrowest screen, and so does the ending" {
  set_time_limit(120s)
  tab = open_save(
    first_years(thriving_save, 59).replace("]", `,{"x":0}]`),
    size: narrowest,
    has_touch: each(true, false),
  )
  expect_on_screen(tab, ".damage")
  for record in ["Grove", "Chronicle", "Families"] {
    tab.click(record)
    expect_on_screen(tab, ".records")
  }

  tab.set_storage_full(true)
  for control in ["Amghar", "How to play", "Start over"] {
    tab.click(control)
    expect_on_screen(tab, "dialog")
    tab.press("escape")
  }

  tab.click("Adopt for a year")
  expect_on_screen(tab, "dialog")
  tab.click("Adopt anyway")
  expect_on_screen(tab, ".unsaved")
  expect_inside(tab, ".valley", ".look-back > *")
  expect_inside(tab, ".desk", "button, h2, li")
  expect not tab.overflows_horizontally(css("html, .panel, .verdict, .verdict *"))
}

test "no button shrinks to fit a touch screen" {
  set_time_limit(120s)
  tab = open_save(none, size: narrowest, has_touch: true)
  least: List<(Str, F64, F64)> = [
    (".slider button", 36.0, 36.0),
    (".segmented button", 66.0, 30.0),
    (".budget header button, .pledges button, .masthead button", 60.0, 36.0),
    (".budget footer button", 141.0, 41.0),
    ("[role=tab]", 43.0, 50.0),
    (".pledge button", 36.0, 40.0),
  ]

  for width in widths {
    tab.resize(width, 640)
    for (selector, wide, high) in least {
      for box in tab.bounding_boxes(css(selector)) {
        expect box.width >= wide and box.height >= high
      }
    }
  }
}

test "the spinner of a run neither resizes the buttons nor pushes them out" {
  set_time_limit(120s)
  tab = open_save(none, size: narrowest, has_touch: true)
  tab.resize(each(320, 352, 360), 640)
  before = tab.bounding_boxes(css(".budget footer button")).map(box => (box.x, box.width))
  tab.click("Adopt for 5 years")
  wait_run_years(1)
  expect tab.bounding_boxes(css(".budget footer button")).map(box => (box.x, box.width)) == before
  expect_budget_to_fit(tab)
}

test "every screen fits a phone" {
  set_time_limit(120s)
  tab = open_save(save_of(play_well(3, each(19, 60))))
  tab.resize(390, 800)
  for record in ["Grove", "Chronicle", "Families"] {
    expect not tab.overflows_horizontally(css("html"))
    tab.click(record)
  }

  tab.click("Amghar")
  expect not tab.overflows_horizontally(css("html"))
  expect not tab.overflows_horizontally(css("dialog.family"))
  if tab.count(css(".weighing")) > 0 {
    expect tab.bounding_box(css(".weighing table")).width
      <= tab.bounding_box(css(".weighing")).width
  }
}

test "a pledge can be made with the keyboard alone" {
  set_time_limit(120s)
  tab = open_tab("/")
  tab.resize(390, 800)
  tab.focus("Lahcen Amghar")
  for key in ["tab", "up", "up", "up", "down", "tab", "tab", "up"] { tab.press(key) }
  expect drafted(tab) == "Amghar 200, Ouhmad 100"
  expect text_of(tab, ".outcome") == "2 for, 13 against. It needs 8."

  // The count of votes never covers the field that has the focus.
  for family in Family.all[2..] {
    for _ in 0..2 { tab.press("tab") }
    field = tab.bounding_box("Pledge to {family.surname}")
    expect tab.is_focused("Pledge to {family.surname}")
    expect field.y + field.height <= tab.bounding_box(css(".recount")).y
  }
}

test "on a phone, a pledge's button stays under the finger, with the count of votes in sight" {
  set_time_limit(120s)
  tab = open_save(none, size: (each(360, 390), 800), has_touch: true)
  tab.tap("Pledge more to Amzil")
  tab.tap("Pledge less to Amzil")

  // A button shrinks a little while it's pressed, so this measures the field beside it.
  field = tab.bounding_box("Pledge to Amzil")
  for _ in 0..3 {
    tab.tap("Pledge more to Amzil")
    expect tab.bounding_box("Pledge to Amzil") == field
  }

  expect drafted(tab) == "Amzil 300" and tab.count(css("dialog")) == 0
  count = tab.bounding_box(css(".recount"))
  expect text_of(tab, ".recount") == "1 for, 14 against. It needs 8."
  expect count.y + count.height <= 800.0 and not tab.overflows_horizontally(css("html"))

  tab.type("Pledge to Amzil", "24000")
  expect not tab.overflows_horizontally("Pledge to Amzil")
}

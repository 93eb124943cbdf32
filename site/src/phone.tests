// The page on narrow screens.
import test_tabs { BrowserTab, css, open_blank_tab }
import ./pages { first_years, save_key, thriving_save }

with test_tabs

fn open_phone(save: Str?, has_touch: Bool) -> BrowserTab {
  tab = open_blank_tab()
  if has_touch { tab.add_touch_screen() }
  tab.resize(320, 640)
  tab.store(:local, save_key, save)
  tab.visit("/")
  tab
}

// Each of the parts lies between the two sides of the frame.
fn expect_inside(tab: BrowserTab, frame: Str, parts: Str) {
  outer = tab.bounding_box(css(frame))
  for inner in tab.bounding_boxes(css("{frame} :is({parts})")) {
    expect outer.x <= inner.x and inner.x + inner.width <= outer.x + outer.width
  }
}

fn expect_budget_to_fit(tab: BrowserTab) {
  expect not tab.overflows_horizontally(css("html"))
  expect_inside(tab, ".desk", "button, input, .amount, .change, p")
  expect_inside(tab, ".segmented", "button")
  expect not tab.overflows_horizontally(css(".budget button"))
}

test "the budget fits a screen that's 320 pixels wide" {
  set_time_limit(120s)
  tab = open_phone(first_years(thriving_save, each(0, 50)), each(true, false))
  expect_budget_to_fit(tab)
  expect tab.texts(css(".segmented button")) == ["Equally", "By goats", "By hands", "By need"]
}

import test_tabs { css, open_tab }
import ./pages { open_save, thriving_save }

with test_tabs

test "each adopted budget is minuted with its vote, the latest first" {
  tab = open_tab("/")
  tab.click("Chronicle")
  expect tab.is_visible("No budget has been adopted yet.")

  // The ten households with at least two pairs of hands gain by this.
  tab.click("By hands")
  tab.click("More on presses")
  tab.click("Adopt for a year")
  tab.click("Adopt for a year")

  expect tab.texts(css(".chronicle th")) == [
    "Year", "Votes for", "Fences", "Fodder", "Presses", "Dividend", "Shared", "Pledges", "Rain",
    "Income",
  ]

  cells = tab.texts(css(".chronicle td"))
  expect cells[..2] == ["2", "15"]
  expect cells[10..]
    == ["1", "10", "0", "2,000", "2,500", "14,000", "By hands", "0", "Fair rain", "19,708"]
}

test "on a laptop, no column is cut off" {
  set_time_limit(120s)
  tab = open_save(thriving_save)
  tab.resize(1280, 800)
  tab.click("Chronicle")
  expect tab.bounding_box(css(".chronicle table")).width <= tab.bounding_box(css(".records")).width
}

import test_tabs { css, open_tab }
import ./pages { failing_save, first_years, open_save, run, text_of }

with test_tabs

test "the first harvest is reported, and brings in what the budget promised" {
  tab = open_tab("/")
  expect tab.is_visible("A fair year would bring in 19,708 dh, against 18,000 dh spent.")
  tab.click("Adopt for a year")

  // That's 200 baskets at 44 dh, 534 at 12 dh, and the dues on 150 goats at 30 dh.
  expect text_of(tab, ".news").starts_with(
    "Year 1 of 60: Fair rain. Of 1,384 baskets, goats ate 650, you pressed 200 and sold 534 raw. The chest took in 19,708 dh."
  )
}

test "the hopes follow the village" {
  tab = open_tab("/")
  expect text_of(tab, ".hopes strong") == "72 of 90 | 200 of 900 | 0 of 15"
  tab.type("Oil presses", "5000")
  tab.click("Adopt for a year")
  expect text_of(tab, ".hope-oil strong") == "230 of 900"
}

test "the hope for oil goes by the last budget in full, even when it has to be cut" {
  tab = open_save(first_years(failing_save, 45))
  expect tab.is_visible("13,690 dh in the chest") and tab.has_text(css(".hint"), "it's been cut")
  expect text_of(tab, ".line-presses small").ends_with("You gather 289.")
  expect text_of(tab, ".hope-oil strong") == "266 of 900"

  tab.click("How to play")
  expect tab.has_text(css(".help"), "judged by the last budget that you adopted, in full")
}

test "the timeline has a stripe for each year's rain" {
  tab = open_tab("/")
  run(tab)
  expect tab.count(css(".timeline span")) == 60 and tab.count(css(".timeline .rain-fair")) == 4
  expect tab.attribute(css(".timeline .rain-good"), "data-tip") == "Year 2: Good rain"
}

// "How to play".
import test_tabs { css, open_tab }

with test_tabs

test "the rules can be read without losing a draft" {
  tab = open_tab("/")
  tab.click("More on fences")
  tab.click("How to play")
  expect tab.has_text(css(".help"), "A seedling is safe from goats at 5, and bears at 15.")
  tab.click("Back to the grove")
  expect tab.count(css(".help")) == 0 and tab.count(css(".fence")) == 1
}

test "How to play explains pledges" {
  tab = open_tab("/")
  tab.click("How to play")
  expect tab.has_text(css(".help"), "a yearly sum for 5 years, starting now, in steps of 100 dh.")
  expect tab.has_text(css(".help"), "None can be made after year 56.")
}

test "How to play says what a run does in a lean year" {
  tab = open_tab("/")
  tab.click("How to play")
  expect tab.has_text(
    css(".help"),
    "it cuts the largest lines until the chest can pay, and goes on.",
  )
  expect tab.has_text(css(".help"), "If the assembly won't have them back yet")
}

test "How to play says that the last year can change the verdict" {
  tab = open_tab("/")
  tab.click("How to play")
  expect not tab.has_text(css(".help"), "overturn")
  expect tab.has_text(
    css(".help"),
    "The last year's rain, or a cut to the last budget, can change the verdict.",
  )
}

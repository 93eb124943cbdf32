import test_tabs { css, open_tab, role }
import ./pages { open_save, save_of, wait_out_the_run, wait_run_years }
import ./rules/steward { play_well }

with test_tabs

test "the picture shows the grove that the player inherits" {
  tab = open_tab("/")
  expect tab.count(css(".scene .tree")) == 72 and tab.count(css(".scene .stump")) == 0

  // Fodder keeps 8 of the 150 goats in the fold, and a figure stands for three.
  expect tab.count(css(".roaming .goat")) == 48 and tab.count(css(".fold .goat")) == 3
  expect tab.count(css(".jar")) == 2
}

test "the rules can be read without losing a draft" {
  tab = open_tab("/")
  tab.click("More on fences")
  tab.click("How to play")
  expect tab.has_text(css(".help"), "A seedling is safe from goats at 5, and bears at 15.")
  tab.click("Back to the grove")
  expect tab.count(css(".help")) == 0 and tab.count(css(".fence")) == 1
}

test "starting over asks first, and stops a run that's under way" {
  tab = open_tab("/")
  expect tab.is_disabled("Start over")
  tab.click("Adopt for a year")
  tab.click("Start over")
  tab.click("Keep this game")
  expect tab.is_visible("Budget for year 2")

  tab.click("Adopt for 5 years")
  tab.click("Start over")
  tab.click("Start a new game")
  wait_out_the_run()
  expect tab.is_visible("Budget for year 1")
}

test "a yes to starting over still counts if this tab's own run has gone on meanwhile" {
  tab = open_tab("/")
  tab.click("Adopt for 5 years")
  tab.click("Start over")
  wait_run_years(2)
  tab.click("Start a new game")
  wait_out_the_run()
  expect tab.is_visible("Budget for year 1")
}

test "nothing that's pressed at random breaks the page" {
  set_time_limit(120s)
  open_save(save_of(play_well(2, each(0, 57, 60)))).run_random_steps(60)
}

// The timeline's tips are left out, since the Chronicle has each year's rain.
test "Tab reaches everything that has a tip" {
  tab = open_save(save_of(play_well(3, each(20, 60))))
  expect tab.count(css(".timeline [data-tip]")) > 0
  for record in tab.texts(role(:tab)) {
    tab.click(record)
    expect tab.count(css("[data-tip]:not(.timeline *, button, [tabindex='0'])")) == 0
  }
}

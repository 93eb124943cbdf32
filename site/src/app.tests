import test_tabs { css, open_tab, role }
import ./pages { open_save, save_of }
import ./rules/steward { play_well }

with test_tabs

test "the picture shows the grove that the player inherits" {
  tab = open_tab("/")
  expect tab.count(css(".scene .tree")) == 72 and tab.count(css(".scene .stump")) == 0

  // Fodder keeps 8 of the 150 goats in the fold, and a figure stands for three.
  expect tab.count(css(".roaming .goat")) == 48 and tab.count(css(".fold .goat")) == 3
  expect tab.count(css(".jar")) == 2
}

test "nothing that's pressed at random breaks the page" {
  set_time_limit(120s)
  open_save(save_of(play_well(2, each(0, 57, 60)))).run_random_steps(60)
}

// The timeline's tips are left out, since the Chronicle has each year's rain.
test "Tab reaches everything that has a tip" {
  tab = open_save(save_of(play_well(3, each(20, 60))))
  expect tab.count(css(".timeline [data-tip]")) > 0
  for record in tab.texts(role(:tab)) {
    tab.click(record)
    expect tab.count(css("[data-tip]:not(.timeline *, button, [tabindex='0'])")) == 0
  }
}

import test_tabs { css, open_tab, role }
import ./pages { on_card, open_save, save_of, text_of }
import ./rules/steward { play_well }

with test_tabs

test "a first year goes just as README.md shows" {
  tab = open_tab("/")
  expect tab.is_visible("24,000 dh in the chest")
  tab.click("More on fences")
  expect text_of(tab, ".line-fences .amount") == "1,500 dh"
  expect text_of(tab, ".outcome") == "4 for, 11 against. It needs 8."
  expect on_card(tab, :amghar, ".name") == "Lahcen Amghar"
  expect on_card(tab, :amghar, "q") == "Our goats would go hungrier, and give less milk."

  tab.type("Fodder", "4000")
  expect text_of(tab, ".outcome") == "15 for, 0 against. It would pass."
  tab.click("Adopt for a year")
  expect tab.has_text(css(".news"), "The chest took in 19,780 dh. 10 seedlings came up.")
  expect tab.is_visible("Budget for year 2") and tab.is_visible("22,280 dh in the chest")
}

test "the picture shows the grove that the player inherits" {
  tab = open_tab("/")
  expect tab.count(css(".scene .tree")) == 72 and tab.count(css(".scene .stump")) == 0

  // Fodder keeps 8 of the 150 goats in the fold, and a figure stands for three.
  expect tab.count(css(".roaming .goat")) == 48 and tab.count(css(".fold .goat")) == 3
  expect tab.count(css(".jar")) == 2
}

test "nothing that's pressed at random breaks the page" {
  set_time_limit(120s)
  open_save(save_of(play_well(2, each(0, 57, 60)))).run_random_steps(60)
}

// The timeline's tips are left out, since the Chronicle has each year's rain.
test "Tab reaches everything that has a tip" {
  tab = open_save(save_of(play_well(3, each(20, 60))))
  expect tab.count(css(".timeline [data-tip]")) > 0
  for record in tab.texts(role(:tab)) {
    tab.click(record)
    expect tab.count(css("[data-tip]:not(.timeline *, button, [tabindex='0'])")) == 0
  }
}

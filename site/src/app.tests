import test_tabs { css, open_tab }

with test_tabs

test "the picture shows the grove that the player inherits" {
  tab = open_tab("/")
  expect tab.count(css(".scene .tree")) == 72 and tab.count(css(".scene .stump")) == 0

  // Fodder keeps 8 of the 150 goats in the fold, and a figure stands for three.
  expect tab.count(css(".roaming .goat")) == 48 and tab.count(css(".fold .goat")) == 3
  expect tab.count(css(".jar")) == 2
}

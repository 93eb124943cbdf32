import test_tabs { css, open_tab }
import ./pages { numbers_in, text_of }

with test_tabs

test "each line says what it buys, and the picture follows" {
  tab = open_tab("/")
  tab.type("Fences", "3000")
  tab.type("Fodder", "5000")
  tab.click("More on presses")
  tab.type("Dividend", "10000")
  expect numbers_in(tab, ".amount") == [3000, 5000, 2500, 10_000]
  expect numbers_in(tab, ".spending .change") == [3000, 3000, 500, -4000]
  expect text_of(tab, ".chest p") == "24,000 dh in the chest | 3,500 dh unspent"

  // Ten open plots feed 50 goats, their 65 trees feed 65, and the fodder feeds 20. The other 130
  // eat 52% of the 1,262 baskets in the open, out of a crop of 1,384.
  expect tab.texts(css(".spending small")) == [
    "2 of 12 plots closed to goats. In the open, 0% of seedlings live.",
    "20 of 150 goats kept out of the trees. Herds 90% fed.",
    "Room for 205 baskets next year. You gather 728.",
    "666 to 667 dh each.",
  ]

  expect tab.count(css(".fence")) == 2 and tab.count(css(".fold .goat")) == 7
}

test "a line stops at nothing, and at a fence for every plot" {
  tab = open_tab("/")
  tab.click("Less on fences")
  expect numbers_in(tab, ".amount")[0] == 0
  tab.type("Fences", "18000")
  tab.click("More on fences")
  expect numbers_in(tab, ".amount")[0] == 18_000 and tab.count(css(".roaming .goat")) == 0
}

test "a budget that's too dear can't be adopted, and Reset brings back last year's" {
  tab = open_tab("/")
  tab.type("Dividend", "21000")
  expect tab.is_visible("1,000 dh too much")
  expect tab.is_disabled("Adopt for a year") and tab.is_disabled("Adopt for 5 years")
  tab.click("Reset")
  expect numbers_in(tab, ".amount") == [0, 2000, 2000, 14_000]
  expect not tab.is_disabled("Adopt for a year")
}

test "an adopted budget is next year's starting point, even after a reload" {
  tab = open_tab("/")
  tab.type("Fodder", "3000")
  tab.click("Adopt for a year")
  tab.reload()
  expect tab.is_visible("Budget for year 2") and tab.is_disabled("Reset")
  expect numbers_in(tab, ".amount") == [0, 3000, 2000, 14_000]
}

test "when the chest can't pay for last year's plan, the page says what's been cut" {
  tab = open_tab("/")
  tab.type("Dividend", "20000")
  tab.click("Adopt for a year")
  expect tab.is_visible("Budget for year 2")
  expect tab.is_visible("The chest can't pay for last year's plan, so it's been cut by 4,500 dh.")
  expect numbers_in(tab, ".amount") == [0, 2000, 2000, 15_500]
}

test "the first fence is drawn round the barest plot, and takes its part of the chest" {
  tab = open_tab("/")
  tab.click("More on fences")
  expect tab.attribute(css(".fence"), "data-plot") == "6"
  expect tab.attribute(css(".fence .rail:first-child"), "d") == tab.attribute(css(".rested"), "d")
  expect tab.count(css(`.portions .line-fences[style*=" 6.25%"]`)) == 1
}

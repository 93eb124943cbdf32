import test_tabs { css, open_tab }
import ./pages { numbers_in, text_of }

with test_tabs

test "each household shows its goats, savings and worry" {
  tab = open_tab("/")
  expect tab.count(css(".household")) == 15
  expect tab.texts(css(".household .name"))[2] == "Rkia Bounit"
  expect tab.texts(css(".means"))[2] == "18 goats · 3,000 dh saved"
  expect tab.texts(css(".worry"))[2] == "Worry: ready money"
  expect text_of(tab, ".outcome") == "15 for, 0 against. It would pass."
}

test "the herders block a fence, and say why, until it's sweetened" {
  tab = open_tab("/")
  tab.click("More on fences")
  expect text_of(tab, ".outcome") == "4 for, 11 against. It needs 8."
  expect tab.count(css(".hands .raised")) == 4 and tab.is_disabled("Adopt for a year")
  expect text_of(tab, ".household:not(.against) .name")
    == "Fadma Afoulki | Aicha Igider | Yahya Taleb | Zaina Assafou"

  speeches = tab.texts(css(".household q"))
  expect speeches[0] == "Our goats would go hungrier, and give less milk."
  expect speeches[13] == "Save the seedlings. Our heirs will need trees."

  tab.type("Fodder", "4000")
  expect text_of(tab, ".outcome") == "15 for, 0 against. It would pass."
  tab.click("Adopt for a year")
  expect tab.is_visible("Budget for year 2")
}

test "seven votes aren't enough, and the page names who is closest" {
  tab = open_tab("/")
  tab.click("By goats")
  expect text_of(tab, ".outcome") == "7 for, 8 against. It needs 8."
  expect tab.is_disabled("Adopt for a year")

  // Eight goats in 150 get 746 dh, where an equal share was 933.
  expect tab.texts(css(".vote"))[7] == "No −187"
  expect text_of(tab, ".hint") == "Ali Amzil is closest to a yes: “Leave our dividend alone.”"
}

test "the dividends that are shown add up to the sum set aside" {
  tab = open_tab("/")
  tab.type("Dividend", "9500")
  tab.click(each("Equally", "By goats", "By hands", "By need"))
  expect numbers_in(tab, ".share").sum() == 9500
  expect text_of(tab, ".shares-total") == "The fifteen dividends come to 9,500 dh."
}

test "each card has its own household's share" {
  tab = open_tab("/")
  tab.type("Dividend", "1500")
  tab.click("By goats")
  expect numbers_in(tab, ".share")
    == [280, 220, 180, 150, 130, 110, 100, 80, 70, 60, 50, 40, 30, 0, 0]
  expect tab.is_visible("0 to 280 dh each, most to the largest herds.")
}

test "a larger dividend raises every hand, and fencing every plot in its place raises one" {
  tab = open_tab("/")
  tab.type("Dividend", "14500")
  expect text_of(tab, ".hint") == "Every hand is up."

  tab.type("Dividend", "0")
  tab.type("Fences", "18000")
  expect text_of(tab, ".line-fences small")
    == "Every plot is closed to goats, so every seedling lives."
  expect text_of(tab, ".line-fodder small").ends_with(" Herds 5% fed.")
  expect text_of(tab, ".outcome") == "1 for, 14 against. It needs 8."
}

import test_tabs { css, open_tab }
import ./pages { numbers_in, text_of }

with test_tabs

test "the table has each family's fortune, and agrees with the hope for them" {
  tab = open_tab("/")
  tab.click("Families")
  expect numbers_in(tab, ".fortunes strong") == List.filled(15, 0)
  tab.click("By hands")
  tab.click("Adopt for a year")

  // The Ouhmads earn 7,365 + 300 + 466, and live on 6,100.
  expect tab.texts(css(".fortunes td"))[6..12] == ["Ouhmad", "", "22", "14,031", "27,231", "+2,031"]
  better_off = numbers_in(tab, ".fortunes strong").count(gain => gain > 0)
  expect 0 < better_off < 15 and text_of(tab, ".hope-families strong") == "{better_off} of 15"
  expect tab.count(css(".sparkline.falling")) == 15 - better_off

  // The line is 32 units high for 40,000 dh, and runs from 25,200 to 27,231.
  expect tab.attribute(css(".fortunes tbody tr:nth-child(2) polyline"), "points")
    == "0,12.8 240,11.2"
}

test "a sorted row still opens its own family" {
  tab = open_tab("/")
  tab.click("Families")
  tab.click("Fortune")
  expect tab.texts(css(".fortunes td button"))[0] == "Assafou"
  tab.click("Assafou")
  expect tab.is_visible("Zaina Assafou")
}

import test_tabs { css, open_tab }
import ./pages { numbers_in, text_of }

with test_tabs

test "a household's weighing adds up to the vote on its card" {
  tab = open_tab("/")
  tab.click("More on fences")
  expect tab.texts(css(".vote"))[1] == "No −621"
  tab.click("Brahim Ouhmad")
  expect text_of(tab, ".belongings") == "7 to feed · 1 at the presses · 22 goats · 12,000 dh saved"

  // The fence takes 22 goats, at 360 dh each, from 93% fed to 88%.
  expect tab.texts(css(".weighing td"))[..4] == ["Milk and kids", "7,365", "6,969", "−396"]
  for place in [2, 3] {
    worths = numbers_in(tab, ".weighing td:nth-child({place})")
    expect worths[..8].sum() == worths[8]
  }

  changes = numbers_in(tab, ".weighing td strong")
  expect changes[..8].sum() == -621 and changes[8] == -621
  expect tab.has_text(css(".weighing .note"), "“Risk of drought” counts double")

  tab.press("escape")
  expect tab.count(css(".weighing")) == 0 and numbers_in(tab, ".amount")[0] == 1500
}

test "a household is paid the dividend that it was promised" {
  tab = open_tab("/")
  tab.click("By hands")
  expect numbers_in(tab, ".share")[1] == 466
  tab.click("Adopt for a year")
  tab.click("Brahim Ouhmad")
  expect text_of(tab, ".account")
    == "Last year they got 7,365 dh from goats, 300 dh in wages and 466 dh as dividend, and lived on 6,100 dh."

  // They began with 12,000 dh and 22 goats at 600, and an equal share would have been 933.
  expect text_of(tab, ".trend .legend li") == "With you: 27,231 | Had nothing changed: 27,698"
}

test "the note under a household's sums names the rows that its worry doubles" {
  expect Worry.all.map(what_counts_double) == [
    "“Milk and kids” counts double, since that's their worry.",
    "“Risk of drought” counts double, since that's their worry.",
    "“Wages this year” counts double, since that's their worry.",
    "“Work to come” counts double, since that's their worry.",
    "“Trees for the heirs” counts double, since that's their worry.",
    "“Dividend” and “Pledges” count double, since ready money is their worry.",
    "“Money left in the chest” counts double, since that's their worry.",
  ]
}

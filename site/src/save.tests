// What the page writes to its save.
import test_tabs { css }
import ./pages { failing_save, first_years, open_save, save_key, text_of, thriving_save }
import ./rules/plan { Line }

with test_tabs

test "a game that's under way goes on from its save, and adds just the new budget" {
  tab = open_save(first_years(failing_save, 59))
  expect tab.is_visible("Budget for year 60")

  last = json.decode<Saved>(failing_save).plans[59]
  for line in Line.all { tab.type(css("#spend-{line.name}"), "{last.amount(line)}") }
  tab.click(last.sharing.label)
  tab.click("Adopt for a year")
  expect tab.stored(:local, save_key) == failing_save.replace("\n", "")
}

test "a budget with large amounts is saved just as it was adopted" {
  tab = open_save(first_years(failing_save, 44))
  tab.type("Fences", "10500")
  tab.type("Fodder", "4500")
  tab.type("Oil presses", "2500")
  tab.type("Dividend", "29000")
  tab.click("Equally")
  expect text_of(tab, ".outcome") == "8 for, 7 against. It would pass."
  tab.click("Adopt for a year")
  expect tab.count(css("dialog")) == 0
  expect tab.stored(:local, save_key) == first_years(failing_save, 45)
}

test "either button saves what's on the sliders, when a line is at its largest" {
  set_time_limit(120s)
  whole = each(thriving_save, failing_save)
  (plans, largest) = (json.decode<Saved>(whole).plans, each(Line.all))
  most = plans.map(budget => budget.amount(largest)).max()
  passed = plans.find_where(budget => budget.amount(largest) == most) else panic("no budgets")

  tab = open_save(first_years(whole, passed))
  for line in Line.all {
    tab.type(css("#spend-{line.name}"), "{plans[passed].amount(line)}")
  }

  tab.click(plans[passed].sharing.label)
  tab.click(each("Adopt for a year", "Adopt for 5 years"))
  expect tab.stored(:local, save_key) == first_years(whole, passed + 1)
}

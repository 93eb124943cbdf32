// What the page writes to its save, and how a save is read.
import test_tabs { css }
import ./pages { failing_save, first_years, open_save, save_key, text_of, thriving_save }

test "a game that's under way goes on from its save, and adds just the new budget" with test_tabs {
  tab = open_save(first_years(failing_save, 59))
  expect tab.is_visible("Budget for year 60")

  last = json.decode<Saved>(failing_save).plans[59]
  for line in Line.all { tab.type(css("#spend-{line.name}"), "{last.amount(line)}") }
  tab.click(last.sharing.label)
  tab.click("Adopt for a year")
  expect tab.stored(:local, save_key) == failing_save.replace("\n", "")
}

test "a budget with large amounts is saved just as it was adopted" with test_tabs {
  tab = open_save(first_years(failing_save, 44))
  tab.type("Fences", "10500")
  tab.type("Fodder", "4500")
  tab.type("Oil presses", "2500")
  tab.type("Dividend", "29000")
  tab.click("Equally")
  expect text_of(tab, ".outcome") == "8 for, 7 against. It would pass."
  tab.click("Adopt for a year")
  expect tab.count(css("dialog")) == 0
  expect tab.stored(:local, save_key) == first_years(failing_save, 45)
}

test "either button saves what's on the sliders, when a line is at its largest" with test_tabs {
  set_time_limit(120s)
  whole = each(thriving_save, failing_save)
  (plans, largest) = (json.decode<Saved>(whole).plans, each(Line.all))
  most = plans.map(budget => budget.amount(largest)).max()
  passed = plans.find_where(budget => budget.amount(largest) == most) else panic("no budgets")

  tab = open_save(first_years(whole, passed))
  for line in Line.all {
    tab.type(css("#spend-{line.name}"), "{plans[passed].amount(line)}")
  }

  tab.click(plans[passed].sharing.label)
  tab.click(each("Adopt for a year", "Adopt for 5 years"))
  expect tab.stored(:local, save_key) == first_years(whole, passed + 1)
}

test "no wrong letter, wherever it is, loses a year of a save unnoticed" {
  sound = first_years(thriving_save, 2)
  for at in 0..sound.size {
    for letter in ["", "0", "x", " ", `"`, "]"] {
      (game, harm) = open("{sound[..at]}{letter}{sound[at + 1..]}")
      expect (harm is none) == (game.years.size == 2)
    }
  }
}

test "a save that plays back whole is sound, however it's laid out" {
  (text, years): (Str, Int) = each(
    (`{"seed":7}`, 0),
    (` { "plans": [], "seed": 7 } `, 0),
    (`{"seed":7,"note":"mine","plans":[{"fodder":2000,"presses":2000,"dividend":14000}]}`, 1),
  )

  (game, harm) = open(text)
  expect harm is none and game.seed == 7 and game.years.size == years
}

// Three years, in which the game writes every name that a budget can have.
fn short_save() -> Text {
  pledging = Plan { ..plan.old_ways, dividend: 15_000 }.with_pledges([100; 15])
  json.encode(Saved { seed: 3, plans: [plan.old_ways, pledging, pledging.without_pledges()] })
}

test "whichever letter is wrong, a save passes for sound only if its game has all that's in it" {
  set_time_limit(120s)
  sound = short_save()
  expect open(sound).1 is none
  for at in 0..sound.size {
    for letter in ["", "1", "x", "S"] {
      found = "{sound[..at]}{letter}{sound[at + 1..]}"
      (game, harm) = open(found)
      if harm is none { expect json.encode(as_saved(game)) == found }
    }
  }
}

type Budgets = Size where it < 3

test "a budget with a name that the game never writes is lost, with just those after it" (
  name: Text,
  before: Budgets,
  value: Int?,
) {
  written: List<Str> = ["fences", "fodder", "presses", "dividend", "sharing", "pledges"]
  if written.has(name) { return }

  // Each budget's text is split where its first name begins.
  sound = short_save()
  var parts = sound.split_text(`"fences"`).map(part => Text(part))
  parts[before] += "{json.quote(name)}:{json.encode(value)},"
  (game, harm) = open(parts.join(`"fences"`))
  expect harm == some(:cut_short(held: 3, back: before))
  expect game.plans() == json.decode<Saved>(sound).plans[..before]
}

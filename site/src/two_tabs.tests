// Two tabs play one game. A write to storage from a test stands for a move in another tab.
import json
import test_tabs { css, open_tab }
import ./pages {
  begin_lean_run, broken_save, chronicled, cuts_told, failing_save, first_years, is_asking, notices,
  numbers_in, open_save, save_key, text_of, thriving_save, unreadable_notice, wait_out_the_run,
  wait_run_years,
}
import ./rules/plan { Plan }
import ./save { Saved }

with test_tabs

test "two tabs play one game, and a move in one ends the other's draft or run" {
  (first, second) = (open_tab("/"), open_tab("/"))
  second.type("Fodder", "9000")
  first.click("Adopt for 5 years")
  expect numbers_in(second, ".amount") == [0, 2000, 2000, 14_000]
  second.click("Adopt for a year")
  wait_out_the_run()
  expect first.is_visible("Budget for year 3") and second.is_visible("Budget for year 3")
}

test "a tab follows another's game, even to its end" {
  tab = open_tab("/")
  tab.store(:local, save_key, first_years(thriving_save, 40))
  expect tab.is_visible("Budget for year 41")
  tab.store(:local, save_key, thriving_save)
  expect text_of(tab, ".hopes strong") == "93 of 90 ✓ | 964 of 900 ✓ | 14 of 15"
  expect tab.is_visible("After sixty harvests")
}

test "a tab that missed another's moves doesn't save over them" {
  tab = open_save(first_years(thriving_save, 2))
  tab.store(:local, save_key, first_years(thriving_save, 40), is_heard: false)
  expect tab.is_visible("Budget for year 3")

  tab.click("Adopt for a year")
  expect tab.is_visible("Budget for year 41")
  expect tab.stored(:local, save_key) == first_years(thriving_save, 40)
}

test "no control replaces a saved game that isn't the one on the screen" {
  set_time_limit(120s)
  (years, presses): (Int, List<Str>) = each(
    (2, ["Adopt for a year"]),
    (2, ["Adopt for 5 years"]),
    (2, ["Start over", "Start a new game"]),
    (60, ["Play again with new rains", "Start a new game"]),
    (60, ["Try the same rains again", "Start a new game"]),
  )

  // The other tab has a later year, an earlier one, other rains or other budgets.
  (unseen, year): (Text, Int) = each(
    (first_years(thriving_save, 40), 41),
    (first_years(thriving_save, 0), 1),
    (json.encode(Saved { seed: 4, plans: [plan.founding_plan, plan.founding_plan] }), 3),
    (json.encode(Saved { seed: 3, plans: [plan.founding_plan, plan.founding_plan] }), 3),
  )

  tab = open_save(first_years(thriving_save, years))
  tab.store(:local, save_key, unseen, is_heard: false)
  for control in presses { tab.click(control) }
  wait_out_the_run()
  expect tab.stored(:local, save_key) == unseen
  expect tab.is_visible("Budget for year {year}")
}

test "a yes to starting over doesn't erase a game that was saved since the question" {
  tab = open_save(first_years(thriving_save, 2))
  tab.click("Start over")
  tab.store(:local, save_key, first_years(failing_save, 40))
  if tab.is_visible("Start a new game") { tab.click("Start a new game") }
  expect tab.stored(:local, save_key) == first_years(failing_save, 40)
  expect tab.is_visible("Budget for year 41")
}

test "a move in another tab ends a run that has been cut" {
  (first, second) = (open_tab("/"), open_tab("/"))
  first.type("Dividend", "20000")
  first.click("Adopt for 5 years")
  expect first.is_visible("Budget for year 2") and cuts_told(first) is none
  wait_run_years(1)
  expect first.is_visible("Budget for year 3") and cuts_told(first) == "year 2"
  expect second.is_visible("Budget for year 3") and cuts_told(second) is none
  second.click("Adopt for a year")
  wait_out_the_run()
  for tab in [first, second] {
    expect tab.is_visible("Budget for year 4") and cuts_told(tab) is none
    expect chronicled(tab, "Dividend", latest: 3) == [20_000, 15_500, 15_500]
  }
}

test "a run that missed another tab's move writes nothing more, and drops its news" {
  tab = begin_lean_run()
  tab.store(:local, save_key, first_years(thriving_save, 4), is_heard: false)
  wait_out_the_run()
  expect tab.stored(:local, save_key) == first_years(thriving_save, 4)
  expect tab.is_visible("Budget for year 5") and cuts_told(tab) is none
}

test "a tab that hadn't heard of the damage writes nothing, and catches up" {
  tab = open_save(none)
  expect notices(tab).is_empty()
  tab.store(:local, save_key, "not a game", is_heard: false)
  tab.click("Adopt for a year")
  expect tab.stored(:local, save_key) == "not a game"
  expect tab.is_visible("Budget for year 1") and notices(tab) == [unreadable_notice]
}

test "a yes doesn't cover a game that another tab saved while the question was open" {
  tab = open_save(broken_save())
  tab.click("Adopt for a year")
  expect is_asking(tab)
  tab.store(:local, save_key, first_years(thriving_save, 40), is_heard: each(true, false))
  if is_asking(tab) { tab.click("Adopt anyway") }
  expect tab.stored(:local, save_key) == first_years(thriving_save, 40)
  expect tab.is_visible("Budget for year 41") and notices(tab).is_empty()
}

test "a yes adopts the draft for one year, and settles the damage in every tab" {
  tab = open_save(`{"seed":3,"plans":[{"dividend":9007199254740991,"fodder":9007199254740991}]}`)
  other = open_tab("/")
  expect notices(other) == ["Your save is damaged. It holds 1 year, and 0 came back."]
  other.click("Adopt for 5 years")
  tab.type("Dividend", "14500")
  tab.click("Adopt for a year")
  expect tab.has_text(css("dialog"), "1 year would be lost") and is_asking(other)
  tab.click("Adopt anyway")
  wait_out_the_run()
  expect tab.stored(:local, save_key) == json.encode(Saved {
    seed: 3,
    plans: [Plan { fodder: 2000, presses: 2000, dividend: 14_500 }],
  })

  expect notices(tab).is_empty() and notices(other).is_empty() and not is_asking(other)

  tab.click("Adopt for a year")
  expect other.is_visible("Budget for year 3")
}

// When the save changes, and whether the tab hears of it.
type Timing = unheard_before_the_press | unheard_while_asking | heard_while_asking

test "no press and no yes replaces any save but the one that the player was shown" {
  set_time_limit(120s)
  (control, yes): (Str, Str) = each(
    ("Adopt for a year", "Adopt anyway"),
    ("Adopt for 5 years", "Adopt anyway"),
    ("Start over", "Start a new game"),
  )
  timing = each(Timing.all)

  // Each save, the year that it opens at, and whether it's damaged. Several look alike on the page.
  one_year = first_years(thriving_save, 1)
  saves: List<(Text?, Int, Bool)> = [
    (none, 1, false),
    ("", 1, true),
    ("not a game", 1, true),
    (one_year, 2, false),
    (one_year.replace("]", `,{"fodder":900000}]`), 2, true),
    (one_year.replace("]", `,{"fences":900000}]`), 2, true),
  ]

  tab = open_save(none)
  tab.click("Chronicle")  // It's the quickest record to draw.
  for (shown, _, _) in saves {
    for (newest, year, is_damaged) in saves {
      tab.store(:local, save_key, shown)
      if newest == shown or tab.is_disabled(control) { continue }

      if timing == :unheard_before_the_press {
        tab.store(:local, save_key, newest, is_heard: false)
        tab.click(control)
      } else {
        tab.click(control)
        if not is_asking(tab)
            and timing == :unheard_while_asking
            and control != "Adopt for 5 years" {
          continue  // The year is adopted, and nothing more is to be written.
        }

        tab.store(:local, save_key, newest, is_heard: timing == :heard_while_asking)
      }

      if is_asking(tab) { tab.click(yes) }
      wait_out_the_run()
      expect tab.stored(:local, save_key) == newest
      expect tab.is_visible("Budget for year {year}") and notices(tab).is_empty() != is_damaged
    }
  }
}

// Starting over, in the middle of a game or after its end.
import test_tabs { css, open_tab, wait }
import ./pages {
  begin_lean_run, cuts_told, open_save, save_key, save_of, wait_out_the_run, wait_run_years,
}
import ./rules/steward { play_well }

with test_tabs

test "starting over asks first, and stops a run that's under way" {
  tab = open_tab("/")
  expect tab.is_disabled("Start over")
  tab.click("Adopt for a year")
  tab.click("Start over")
  tab.click("Keep this game")
  expect tab.is_visible("Budget for year 2")

  tab.click("Adopt for 5 years")
  tab.click("Start over")
  tab.click("Start a new game")
  wait_out_the_run()
  expect tab.is_visible("Budget for year 1")
}

test "a yes to starting over still counts if this tab's own run has gone on meanwhile" {
  tab = open_tab("/")
  tab.click("Adopt for 5 years")
  tab.click("Start over")
  wait_run_years(2)
  tab.click("Start a new game")
  wait_out_the_run()
  expect tab.is_visible("Budget for year 1")
}

test "starting over ends a run and its news, and keeping the game ends neither" {
  tab = begin_lean_run()
  tab.click("Start over")
  if each(true, false) {
    tab.click("Start a new game")
    wait_out_the_run()
    expect tab.is_visible("Budget for year 1")
    tab.click("Adopt for a year")
    expect cuts_told(tab) is none
  } else {
    tab.click("Keep this game")
    wait_out_the_run()
    expect cuts_told(tab) == "years 2, 3, 4 and 5"
  }
}

test "playing again asks, and then keeps the rains or changes them, even during a playback" {
  tab = open_save(save_of(play_well(3, 60)))
  keeps_rains = each(true, false)
  tab.click("Watch it all")
  wait(1s)
  tab.click(if keeps_rains { "Try the same rains again" } else { "Play again with new rains" })
  expect tab.has_text(css("dialog"), if keeps_rains { "the same rains" } else { "different rains" })
  tab.click("Start a new game")
  wait(1s)
  expect tab.is_visible("Budget for year 1")
  expect (tab.stored(:local, save_key) == `{"seed":3,"plans":[]}`) == keeps_rains
}

test "one click too many on the last budget doesn't erase the game" {
  set_time_limit(120s)
  tab = open_save(save_of(play_well(3, 59)))

  // In a window this short, a button to play again appears where the budget's was.
  tab.resize(1093, 500)
  tab.point_at("Adopt for a year", 60.0, 8.0)
  for _ in 0..2 {
    tab.pointer_down()
    tab.pointer_up()
    wait(700ms)
  }

  tab.reload()
  expect tab.is_visible("After sixty harvests")
}

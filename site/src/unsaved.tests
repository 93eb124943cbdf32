// Full storage: what becomes of a move that can't be saved.
import test_tabs { BrowserTab, open_tab, wait }
import ./pages {
  begin_lean_run, broken_save, cuts_told, failing_save, first_years, notices, on_card, open_save,
  pledge, run, save_key, thriving_save, unreadable_notice, unsaved_notice, wait_out_the_run,
  wait_run_years,
}

with test_tabs

// Year 11 of the thriving game is adopted with storage full, and the notice is dismissed.
fn dismiss_first_failure() -> BrowserTab {
  tab = open_save(first_years(thriving_save, 10))
  tab.set_storage_full(true)
  tab.click("Adopt for a year")
  expect notices(tab) == [unsaved_notice]
  tab.click("Dismiss")
  expect notices(tab).is_empty()
  tab
}

test "a dismissed notice is back with the next failed save, and goes with one that succeeds" {
  set_time_limit(120s)
  tab = dismiss_first_failure()
  tab.click("Adopt for a year")
  expect notices(tab) == [unsaved_notice]
  tab.click("Dismiss")
  run(tab)
  expect tab.is_visible("Budget for year 18") and notices(tab) == [unsaved_notice]

  tab.set_storage_full(false)
  tab.click("Adopt for a year")
  expect notices(tab).is_empty()
  tab.reload()
  expect tab.is_visible("Budget for year 19")
}

test "starting over brings the notice back, and leaves the old game saved" {
  tab = dismiss_first_failure()
  tab.click("Start over")
  tab.click("Start a new game")
  expect tab.is_visible("Budget for year 1") and notices(tab) == [unsaved_notice]
  tab.reload()
  expect tab.is_visible("Budget for year 11")
  expect tab.stored(:local, save_key) == first_years(thriving_save, 10)
}

type Move = adopt | run | start_over

// What becomes of a move's save, and of any notice.
type Fate = saved | failed | failed_and_dismissed

// The page has just moved. There's one notice if the browser's save didn't follow, or else none.
fn check_move(tab: BrowserTab, fate: Fate, saved_before: Text?) {
  is_saved = tab.stored(:local, save_key) != saved_before
  expect is_saved == (fate == :saved)
  expect if is_saved { notices(tab).is_empty() } else { notices(tab) == [unsaved_notice] }
  if fate == :failed_and_dismissed {
    tab.click("Dismiss")
    expect notices(tab).is_empty()
  }
}

fn make_move(tab: BrowserTab, move: Move, fate: Fate) {
  tab.set_storage_full(fate != :saved)
  var saved = tab.stored(:local, save_key)
  match move {
    :adopt => tab.click("Adopt for a year")
    :run => tab.click("Adopt for 5 years")
    :start_over => {
      tab.click("Start over")
      tab.click("Start a new game")
    }
  }

  check_move(tab, fate, saved)
  if move != :run { return }

  for _ in 0..4 {
    saved = tab.stored(:local, save_key)
    wait_run_years(1)
    check_move(tab, fate, saved)
  }
}

test "whatever became of the move before it, each move is either saved or gets one notice" {
  set_time_limit(120s)
  tab = open_save(first_years(thriving_save, 1))
  tab.click("Chronicle")  // It's the quickest record to draw.
  make_move(tab, :adopt, each(Fate.all))
  make_move(tab, each(Move.all), each(Fate.all))
}

test "the notice outlasts another tab's save, which takes the unsaved years away" {
  tab = open_save(first_years(thriving_save, 1))
  tab.set_storage_full(true)
  tab.click("Adopt for a year")
  tab.set_storage_full(false)
  tab.store(:local, save_key, first_years(thriving_save, 5))
  expect tab.is_visible("Budget for year 6") and notices(tab) == [unsaved_notice]

  // The move that failed can be made again, and is written this time.
  tab.store(:local, save_key, first_years(thriving_save, 1))
  tab.click("Adopt for a year")
  expect notices(tab).is_empty()
  tab.reload()
  expect tab.is_visible("Budget for year 3")
}

test "with storage full, the player is told, and the next save catches up" {
  tab = open_tab("/")
  tab.set_storage_full(true)
  tab.click("Adopt for a year")
  expect notices(tab) == [unsaved_notice]
  tab.set_storage_full(false)
  tab.click("Adopt for a year")
  tab.reload()
  expect tab.is_visible("Budget for year 3")
}

test "with storage full, a game goes on for as many years as are adopted" {
  tab = open_tab("/")
  tab.click("Adopt for a year")
  tab.set_storage_full(true)
  run(tab)
  expect tab.is_visible("Budget for year 7")
  tab.set_storage_full(false)
  tab.click("Adopt for a year")
  tab.reload()
  expect tab.is_visible("Budget for year 8")
}

test "with storage full, a run still rides out its lean years, and tells of them" {
  tab = begin_lean_run()
  tab.set_storage_full(true)
  wait_out_the_run()
  expect tab.is_visible("19,298 dh in the chest") and cuts_told(tab) == "years 2, 3, 4 and 5"
}

test "with storage full, a yes lets the game go on, and a reload finds the damage again" {
  tab = open_save(broken_save())
  tab.set_storage_full(true)
  tab.click("Adopt for 5 years")
  tab.click("Adopt anyway")
  wait_out_the_run()
  expect tab.is_visible("Budget for year 11") and notices(tab) == [unsaved_notice]
  tab.reload()
  expect notices(tab) == ["Your save is damaged. It holds 50 years, and 5 came back."]
}

test "a tab whose last save failed doesn't write over what has been stored since" {
  (newest, year, told): (Text, Int, Bool) =
    each((first_years(failing_save, 3), 4, false), ("not a game", 1, true))
  is_heard = each(true, false)

  tab = open_save(first_years(thriving_save, 1))
  tab.set_storage_full(true)
  tab.click("Adopt for a year")
  tab.set_storage_full(false)
  tab.store(:local, save_key, newest, is_heard: is_heard)
  if not is_heard { tab.click("Adopt for a year") }
  tab.hide()
  wait(10m)
  tab.show()
  expect tab.stored(:local, save_key) == newest
  expect tab.is_visible("Budget for year {year}") and tab.is_visible(unreadable_notice) == told
}

test "a pledge that couldn't be saved goes into the next save, and outlasts damage after it" {
  tab = open_tab("/")
  tab.set_storage_full(true)
  tab.type("Dividend", "15000")
  pledge(tab, :amghar, 100)
  tab.click("Adopt for a year")
  expect notices(tab) == [unsaved_notice]

  tab.set_storage_full(false)
  tab.click("Adopt for a year")
  tab.reload()
  expect tab.is_visible("Budget for year 3") and tab.is_visible("27,580 dh in the chest")
  expect on_card(tab, :amghar, ".owed") == "Still owed: 300 dh" and notices(tab).is_empty()

  tab.click("Adopt for a year")
  [first, second, third, rest] = (tab.stored(:local, save_key) else "").split_text("fodder") else {
    panic("three budgets aren't saved")
  }

  tab.store(:local, save_key, "{first}fodder{second}fodder{third}f0dder{rest}", is_heard: false)
  tab.reload()
  expect notices(tab) == ["Your save is damaged. It holds 3 years, and 2 came back."]
  expect tab.is_visible("Budget for year 3") and tab.is_visible("27,580 dh in the chest")
  expect on_card(tab, :amghar, ".owed") == "Still owed: 300 dh"
}

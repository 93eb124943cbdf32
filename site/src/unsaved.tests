// What the player is told when a move can't be saved.
import test_tabs { BrowserTab, css, role, wait }
import ./pages { first_years, open_save, save_key, thriving_save }

with test_tabs

// How many alerts say so.
fn notices(tab: BrowserTab) -> Int {
  tab.texts(role(:alert))
    .count(text => text.contains("Your changes couldn't be saved on this device."))
}

// Year 11 of the thriving game is adopted with storage full, and the notice is dismissed.
fn dismiss_first_failure() -> BrowserTab {
  tab = open_save(first_years(thriving_save, 10))
  tab.set_storage_full(true)
  tab.click("Adopt for a year")
  expect notices(tab) == 1
  tab.click("Dismiss")
  expect notices(tab) == 0
  tab
}

test "a dismissed notice is back with the next failed save, and goes with one that succeeds" {
  set_time_limit(120s)
  tab = dismiss_first_failure()
  tab.click("Adopt for a year")
  expect notices(tab) == 1
  tab.click("Dismiss")
  tab.click("Adopt for 5 years")
  wait(5s)
  expect tab.is_visible("Budget for year 18") and notices(tab) == 1

  tab.set_storage_full(false)
  tab.click("Adopt for a year")
  expect tab.count(role(:alert)) == 0
  tab.reload()
  expect tab.is_visible("Budget for year 19")
}

test "starting over brings the notice back, and leaves the old game saved" {
  tab = dismiss_first_failure()
  tab.click("Start over")
  tab.click("Start a new game")
  expect tab.is_visible("Budget for year 1") and notices(tab) == 1
  tab.reload()
  expect tab.is_visible("Budget for year 11")
  expect tab.stored(:local, save_key) == first_years(thriving_save, 10)
}

// "Adopt for 5 years", through lean years and back.
import json
import test_tabs { BrowserTab, css, open_tab, wait }
import ./pages {
  begin_lean_run, chronicled, cuts_told, first_years, notices, numbers_in, open_save,
  pledge_too_much, run, save_key, save_of, text_of, thriving_save, wait_out_the_run, wait_run_years,
}
import ./rules/game
import ./rules/steward { play_well }
import ./rules/year { Year }
import ./save { Saved }

with test_tabs

const last_budget_cut = "The run cut your last budget, and the oil is judged by what was adopted."

// The four lines of each of those years.
fn spent(tab: BrowserTab, years: Size) -> List<List<Int>> {
  headings: List<Str> = ["Fences", "Fodder", "Presses", "Dividend"]
  columns = headings.map(heading => chronicled(tab, heading, latest: years))
  List.filled_by(years, year => columns.map(column => column[year]))
}

// The years in which the page says that the assembly refused.
fn refusals_told(tab: BrowserTab) -> List<Int> {
  rest = text_of(tab, ".news").cut_text("The assembly refused to restore it in ").1 else return []
  rest.replace(",", "").replace(".", "").words().list().filter_map(word => word.to_int())
}

fn saved_years(tab: BrowserTab) -> List<Year> {
  kept = json.decode<Saved>(tab.stored(:local, save_key) else "")
  game.replay(kept.seed, kept.plans).years
}

test "a run cuts a dividend that's too large, afresh in each year" {
  tab = open_tab("/")
  tab.type("Dividend", "20000")
  run(tab)
  expect tab.is_visible("Budget for year 6") and tab.is_visible("19,298 dh in the chest")
  expect numbers_in(tab, ".amount") == [0, 2000, 2000, 15_000]
  expect spent(tab, 5) == [
    [0, 2000, 2000, 20_000],
    [0, 2000, 2000, 15_500],
    [0, 2000, 2000, 18_000],
    [0, 2000, 2000, 15_000],
    [0, 2000, 2000, 15_000],
  ]

  expect text_of(tab, ".news").ends_with(" The run cut your budget in years 2, 3, 4 and 5.")
  tab.type(css("#spend-fodder"), "1000")
  expect cuts_told(tab) == "years 2, 3, 4 and 5"
  tab.click("Reset")
  expect cuts_told(tab) == "years 2, 3, 4 and 5"
  tab.click("Adopt for a year")
  expect tab.is_visible("Budget for year 7") and cuts_told(tab) is none
}

test "a run that the chest can pay for cuts nothing" {
  tab = open_tab("/")
  run(tab)
  expect tab.is_visible("Budget for year 6") and tab.is_visible("32,798 dh in the chest")
  expect not tab.has_text(css(".news"), "cut")
}

test "a run lasts five years, however often it's pressed, and the budget waits for it" {
  tab = open_tab("/")
  tab.double_click("Adopt for 5 years")
  expect tab.is_disabled("Adopt for a year") and tab.is_disabled("More on fodder")
  wait_out_the_run()
  expect tab.is_visible("Budget for year 6") and not tab.is_disabled("More on fodder")
}

// The other tests wait by the page's own pause, so this one has the plain numbers.
test "a run takes half a second over each year" {
  tab = open_tab("/")
  tab.click("Adopt for 5 years")
  wait(490ms)
  expect tab.is_visible("Budget for year 2")
  wait(20ms)
  expect tab.is_visible("Budget for year 3")
}

test "the lines come back in full after two lean years, and the save has what was spent" {
  set_time_limit(120s)
  tab = open_save(first_years(thriving_save, 27))
  mine: List<Int> = [6000, 7000, 9000, 8500]
  expect numbers_in(tab, ".amount") == mine
  run(tab)
  expect cuts_told(tab) == "years 29 and 30"
  for _ in 0..2 {
    expect tab.is_visible("Budget for year 33") and tab.is_visible("32,528 dh in the chest")
    expect numbers_in(tab, ".amount") == mine and notices(tab).is_empty()
    expect spent(tab, 5) == [mine, [6000, 7000, 7500, 7500], [4500, 5500, 5500, 5500], mine, mine]
    tab.reload()
    expect cuts_told(tab) is none
  }
}

test "a run that ends in a lean year leaves that year's lines on offer" {
  set_time_limit(120s)
  tab = open_save(first_years(thriving_save, 32))
  mine: List<Int> = [6000, 7500, 11_000, 9000]
  expect numbers_in(tab, ".amount") == mine
  run(tab)
  expect spent(tab, 5) == [mine, [4500, 4500, 5000, 5000], mine, mine, [6000, 6000, 6000, 6500]]
  expect tab.is_visible("Budget for year 38") and tab.is_visible("36,180 dh in the chest")
  expect numbers_in(tab, ".amount") == [6000, 6000, 6000, 6500]
  expect cuts_told(tab) == "years 34 and 37"
}

test "a run goes on when pledges leave nothing for its lines" {
  set_time_limit(120s)
  tab = open_tab("/")
  pledge_too_much(tab)
  run(tab)
  expect tab.is_visible("Budget for year 6") and tab.is_visible("17,326 dh in the chest")
  expect spent(tab, 5)
    == [[0, 2000, 2000, 0], [0, 500, 1000, 0], [0, 1000, 1500, 0], [0, 0, 0, 0], [0, 0, 0, 0]]
  expect chronicled(tab, "Pledges", latest: 5) == [19_000, 19_000, 19_000, 18_902, 18_054]
  expect tab.has_text(css(".news"), "The payments on pledges fell 1,044 dh short.")
  expect cuts_told(tab) == "years 2, 3, 4 and 5"
}

test "if the assembly won't have a line back, a run takes what's offered and tries again" {
  set_time_limit(120s)
  tab = open_save(first_years(thriving_save, 45))
  mine: List<Int> = [6000, 10_000, 11_000, 11_000]
  lean: List<Int> = [4500, 6000, 6000, 6000]
  expect numbers_in(tab, ".amount") == mine
  run(tab)
  expect tab.is_visible("36,184 dh in the chest")
  expect text_of(tab, ".news").ends_with(
    " The run cut your budget in years 47 and 48. The assembly refused to restore it in year 48."
  )

  // In year 48 the chest could pay for the fourth fence again, but only seven are for that.
  for _ in 0..2 {
    expect tab.is_visible("Budget for year 51") and notices(tab).is_empty()
    expect spent(tab, 5) == [mine, lean, lean, mine, mine]
    expect chronicled(tab, "Votes for", latest: 5) == [15, 15, 15, 14, 15]
    tab.reload()
  }
}

test "a run says when the assembly refused five fences that the chest could pay for" {
  set_time_limit(120s)
  tab = open_tab("/")
  tab.type("Fences", "7500")
  tab.type("Dividend", "0")
  tab.click("Win the vote")
  expect tab.has_text(css(".pledges"), "New pledges cost 10,400 dh this year")
  run(tab)
  expect tab.is_visible("Budget for year 6") and tab.is_visible("22,622 dh in the chest")
  expect numbers_in(tab, ".amount")[0] == 4500
  expect text_of(tab, ".news").ends_with(
    " The run cut your budget in years 2, 3, 4 and 5. The assembly refused to restore it in years 3, 4 and 5."
  )

  if each(true, false) { tab.reload() } else { tab.click("Adopt for a year") }
  expect cuts_told(tab) is none and not tab.has_text(css(".news"), "assembly")
}

test "as a run goes, the assembly is named for just the years that the chest can't explain" {
  set_time_limit(120s)
  (passed, fences, dividend): (Size, Int, Int) = each(
    (0, 0, 20_000),
    (0, 3000, 0),
    (0, 4500, 0),
    (0, 7500, 0),
    (0, 1500, 14_000),
    (0, 6000, 2000),
    (27, 6000, 8500),
    (45, 6000, 11_000),
  )

  tab = open_save(first_years(thriving_save, passed))
  tab.click("Chronicle")  // It's the quickest record to draw.
  tab.type(css("#spend-fences"), "{fences}")
  tab.type(css("#spend-dividend"), "{dividend}")
  tab.click("Win the vote")
  tab.click("Adopt for 5 years")
  lines = saved_years(tab)[passed].plan.without_pledges()

  // In the first year, the draft passed, even if its lines wouldn't have without its pledges.
  var unexplained = List<Int>()
  expect refusals_told(tab) == unexplained
  for later in 1..5 {
    wait_run_years(1)
    year = saved_years(tab)[passed + later]
    if year.plan != lines.within(year.start.spendable()) { unexplained.push(year.start.year) }
    expect refusals_told(tab) == unexplained
    expect tab.has_text(css(".news"), "assembly") == not unexplained.is_empty()
  }
}

test "the sixtieth harvest ends a run" {
  set_time_limit(120s)
  tab = open_save(first_years(thriving_save, 56))
  mine: List<Int> = [6000, 10_500, 12_500, 15_500]
  expect numbers_in(tab, ".amount") == mine
  run(tab)
  expect text_of(tab, ".verdict h2") == "Gold, but not for everyone"
  expect text_of(tab, ".hopes strong") == "93 of 90 ✓ | 976 of 900 ✓ | 14 of 15"
  expect spent(tab, 4) == [mine, mine, [6000, 10_500, 12_500, 12_500], mine]
  expect notices(tab).is_empty() and not tab.screen().contains("The run cut")
  tab.type("Year to look back on", "59")
  expect tab.has_text(css(".news"), "Year 59 of 60") and cuts_told(tab) is none
}

test "the verdict says that a run cut the last budget, until the game next changes" {
  set_time_limit(120s)
  tab = open_save(first_years(thriving_save, 55))
  tab.type(css("#spend-fodder"), "19000")
  run(tab)
  expect chronicled(tab, "Fodder", latest: 1) == [15_000]
  for is_told in [true, false] {
    expect text_of(tab, ".verdict h2") == "Gold, but not for everyone"
    expect text_of(tab, ".hopes strong") == "93 of 90 ✓ | 991 of 900 ✓ | 14 of 15"
    expect tab.has_text(css(".verdict"), last_budget_cut) == is_told
    tab.reload()
  }
}

// With seed 7, runs cut earlier years alone. With 31, year 60 is lean, so a run that begins in it
// is offered a budget that's been cut already.
test "the ending tells of a cut just when year 60 spent less than its run was set to" {
  set_time_limit(120s)
  tab = open_save(save_of(play_well(each(7, 31), each(55..60))))
  mine = numbers_in(tab, ".amount")
  run(tab)
  is_cut = spent(tab, 1)[0] != mine
  expect tab.has_text(css(".verdict"), last_budget_cut) == is_cut

  rest = tab.screen().replace(last_budget_cut, "")
  expect not rest.contains(" cut ") and not rest.contains("refused")
}

test "a run adds no sixty-first year, however near the end it began" {
  set_time_limit(120s)
  tab = open_save(first_years(thriving_save, each(57, 59)))
  run(tab)
  for _ in 0..2 {
    expect tab.is_visible("After sixty harvests") and notices(tab).is_empty()
    tab.reload()
  }
}

test "a second run has its own lines, and tells only of its own years" {
  tab = begin_lean_run()
  wait_out_the_run()
  tab.click("Adopt for 5 years")
  expect tab.is_visible("Budget for year 7") and cuts_told(tab) is none
  wait_out_the_run()
  expect chronicled(tab, "Dividend", latest: 5) == [15_000, 13_000, 15_000, 13_000, 15_000]
  expect cuts_told(tab) == "years 7 and 9"
}

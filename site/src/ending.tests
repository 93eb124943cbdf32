import test_tabs { BrowserTab, css, wait }
import ./pages { first_years, open_save, run, save_of, text_of, thriving_save }
import ./rules/game
import ./rules/plan { Line }
import ./rules/steward { play_well }

with test_tabs

const bearing = ".scene .young, .scene .prime, .scene .ancient"

fn fenced_plots(tab: BrowserTab) -> List<Int> {
  List.filled_by(12, plot => plot).filter(plot => tab.count(css(".fence[data-plot='{plot}']")) == 1)
}

test "a run stops at the sixtieth harvest, and the verdict counts the trees in the picture" {
  tab = open_save(save_of(play_well(5, 59)))
  run(tab)
  expect tab.is_visible("Shade for the grandchildren") and tab.count(css(".budget")) == 0
  expect text_of(tab, ".mark") == "Met | Met | Met"

  yours = tab.count(css(bearing))
  tab.click("Had nothing changed")
  expect tab.texts(css(".verdict small"))[0]
    == "You leave {yours}. Had nothing changed: {tab.count(css(bearing))}."
}

test "a steward who changes nothing misses every hope" {
  var idle = game.Game(3)
  for _ in 0..60 { _ = idle.propose(idle.now.standing_plan()) }
  tab = open_save(save_of(idle))
  expect tab.is_visible("The goats had the last word")
  expect text_of(tab, ".mark") == "Missed | Missed | Missed"
}

test "a grove that's left to itself from year 31 holds on, but misses every hope" {
  set_time_limit(120s)
  tab = open_save(first_years(thriving_save, 30))
  tab.click("Chronicle")  // It's the quickest record to draw.
  for _ in 31..=60 { tab.click("Adopt for a year") }
  expect text_of(tab, ".verdict h2") == "The grove holds on"
  expect text_of(tab, ".hopes strong") == "89 of 90 | 691 of 900 | 9 of 15"
  expect text_of(tab, ".mark") == "Missed | Missed | Missed"
}

test "looking back shows either game, stops where it's told, and leaves the hopes alone" {
  set_time_limit(120s)
  tab = open_save(thriving_save)
  tab.type("Year to look back on", "30")
  expect tab.count(css(bearing)) == 68
  tab.click("Had nothing changed")
  expect tab.count(css(bearing)) == 40
  expect text_of(tab, ".news").starts_with("Year 30 of 60, had nothing changed.")

  tab.click("Watch it all")
  wait(600ms)
  tab.click("Stop")
  wait(2s)
  expect text_of(tab, ".news strong") == "Year 2 of 60, had nothing changed."
  expect tab.value("Year to look back on") == "2"
  expect text_of(tab, ".hopes strong") == "93 of 90 ✓ | 964 of 900 ✓ | 14 of 15"
}

test "the years play back until the slider is moved" {
  tab = open_save(save_of(play_well(3, 60)))
  tab.click("Watch it all")
  expect tab.is_visible("The grove as you found it.") and tab.count(css(bearing)) == 72
  expect tab.count(css(".fence")) == 0
  wait(600ms)
  expect text_of(tab, ".news strong") == "Year 2 of 60: Good rain."
  tab.type("Year to look back on", "10")
  wait(2s)
  expect text_of(tab, ".news strong") == "Year 10 of 60: Drought."
  expect tab.count(css(".scene.rain-drought")) == 1 and tab.count(css(".fence")) == 4
}

test "a year that's looked back on has the fences that it was played with" {
  tab = open_save(save_of(play_well(3, 6)))
  played = play_well(3, 60)
  for line in Line.all {
    tab.type(css("#spend-{line.name}"), "{played.years[6].plan.amount(line)}")
  }

  expect fenced_plots(tab) == [1, 6, 9]

  later = open_save(save_of(played))
  later.type("Year to look back on", "7")
  expect fenced_plots(later) == [1, 6, 9]
}

test "each year that's looked back on is drawn from its own record" {
  set_time_limit(120s)
  played = play_well(3, 60)
  tab = open_save(save_of(played))
  shows_unchanged = each(false, true)
  if shows_unchanged { tab.click("Had nothing changed") }

  for year in (if shows_unchanged { game.unchanged_game(3) } else { played }).years {
    tab.type("Year to look back on", "{year.start.year}")
    (penned, roaming) = (year.harvest.penned, year.start.goats() - year.harvest.penned)
    expect fenced_plots(tab) == year.harvest.fenced.sorted().map(plot => Int(plot))
    expect tab.count(css(".fold .goat")) == penned.ceil_div(3)
    expect tab.count(css(".roaming .goat")) == roaming.ceil_div(3)
    expect tab.count(css(".scene.rain-{year.rain.name} .tree")) == year.end.grove.trees().size
  }
}

// Helpers for the page tests.
import json
import test_tabs { BrowserTab, css, open_blank_tab, open_tab, role, wait }
import ./rules/family { Family }
import ./rules/game { Game }
import ./runs { pause_in_a_run, years_in_a_run }
import ./save { Saved }

pub const save_key = "goats-in-the-branches"
pub const thriving_save: Str = embed "golden/thriving.json"
pub const failing_save: Str = embed "golden/failing.json"

pub const unreadable_notice = "Your save couldn't be read, so this is a new game."

// This is the notice's whole text, with its button's.
pub const unsaved_notice = "Your changes couldn't be saved on this device. Dismiss"

// A save as it was after this many years.
pub fn first_years(save: Str, years: Size) -> Text {
  whole = json.decode<Saved>(save)
  json.encode(Saved { ..whole, plans: whole.plans[..years] })
}

// Fifty years of the thriving game. With no dividend, the sixth budget gets only three votes.
pub fn broken_save() -> Text {
  var kept = json.decode<Saved>(first_years(thriving_save, 50))
  kept.plans[5].dividend = 0
  json.encode(kept)
}

// The save of someone who has played this far.
pub fn save_of(played: Game) -> Text {
  json.encode(Saved { seed: played.seed, plans: played.years.map(year => year.plan) })
}

// Loads the page in a browser that has this save. The window is a laptop's unless it's given a
// size.
pub fn open_save(save: Str?, size: (Int, Int)? = none, has_touch: Bool = false) -> BrowserTab {
  tab = open_blank_tab()
  if has_touch { tab.add_touch_screen() }
  if size is some((width, height)) { tab.resize(width, height) }
  tab.store(:local, save_key, save)
  tab.visit("/")
  tab
}

// Lets a run that's under way adopt this many more budgets.
pub fn wait_run_years(years: Int) { wait(pause_in_a_run * years + 10ms) }

// This is long enough for any run to end, and for one that should have ended to go too far.
pub fn wait_out_the_run() { wait_run_years(4 * years_in_a_run) }

pub fn run(tab: BrowserTab) {
  tab.click("Adopt for 5 years")
  wait_out_the_run()
}

// This stops in year 3, with the run still under way.
pub fn begin_lean_run() -> BrowserTab {
  tab = open_tab("/")
  tab.type("Dividend", "20000")
  tab.click("Adopt for 5 years")
  wait_run_years(1)
  tab
}

pub fn pledge(tab: BrowserTab, family: Family, yearly: Int) {
  tab.type("Pledge to {family.surname}", "{yearly}")
  tab.press("enter")
}

// Eight households are promised 19,000 dh a year, in place of the dividend.
pub fn pledge_too_much(tab: BrowserTab) {
  tab.type("Dividend", "0")
  for i, yearly in [4000, 3000, 2000, 2000, 2000, 2000, 2000, 2000] {
    pledge(tab, Family.all[i], yearly)
  }
}

// The new pledges that the cards show.
pub fn drafted(tab: BrowserTab) -> Text {
  Family.all
    .map(family => "{family.surname} {tab.value("Pledge to {family.surname}")}")
    .filter(shown => not shown.ends_with(" "))
    .join(", ")
}

pub fn text_of(tab: BrowserTab, selector: Str) -> Text { tab.texts(css(selector)).join(" | ") }

pub fn on_card(tab: BrowserTab, family: Family, part: Str) -> Text {
  text_of(tab, ".household:nth-child({Int(family) + 1}) {part}")
}

// Reads each match as a number, such as "−1,200 dh".
pub fn numbers_in(tab: BrowserTab, selector: Str) -> List<Int> {
  tab.texts(css(selector)).map(text => {
    text.replace(",", "").replace("−", "-").replace(" dh", "").to_int() else panic("not a number")
  })
}

// What each notice says. They're alerts, which a screen reader announces as soon as they're drawn.
pub fn notices(tab: BrowserTab) -> List<Text> {
  shown = tab.texts(role(:alert))
  expect shown.size == tab.count(role(:alert))  // None is hidden.
  shown
}

// A column of the Chronicle's page, or just its latest years, in the order that they were played.
pub fn chronicled(tab: BrowserTab, heading: Str, latest: Size? = none) -> List<Int> {
  tab.click("Chronicle")
  column = tab.texts(css(".chronicle th")).find(heading) else panic("no such column")
  shown = numbers_in(tab, ".chronicle td:nth-child({column + 1})")
  shown[..(latest else shown.size)].reversed()
}

pub fn is_asking(tab: BrowserTab) -> Bool { tab.count(css("dialog")) > 0 }

// The years that the page says a run has cut, if it says so.
pub fn cuts_told(tab: BrowserTab) -> Text? {
  rest = try text_of(tab, ".news").cut_text("The run cut your budget in ").1
  rest.cut('.').0
}

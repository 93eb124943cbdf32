// Helpers for the page tests.
import json
import test_tabs { BrowserTab, css, open_blank_tab }
import ./rules/family { Family }
import ./rules/game { Game }
import ./session { Saved }

pub const save_key = "goats-in-the-branches"
pub const thriving_save: Str = embed "golden/thriving.json"
pub const failing_save: Str = embed "golden/failing.json"

// A save as it was after this many years.
pub fn first_years(save: Str, years: Size) -> Text {
  whole = json.decode<Saved>(save)
  json.encode(Saved { ..whole, plans: whole.plans[..years] })
}

// The save of someone who has played this far.
pub fn save_of(played: Game) -> Text {
  json.encode(Saved { seed: played.seed, plans: played.years.map(year => year.plan) })
}

// Loads the page in a browser that has this save. The window is a laptop's unless it's given a
// size.
pub fn open_save(save: Str?, size: (Int, Int)? = none, has_touch: Bool = false) -> BrowserTab {
  tab = open_blank_tab()
  if has_touch { tab.add_touch_screen() }
  if size is some((width, height)) { tab.resize(width, height) }
  tab.store(:local, save_key, save)
  tab.visit("/")
  tab
}

pub fn pledge(tab: BrowserTab, family: Family, yearly: Int) {
  tab.type("Pledge to {family.surname}", "{yearly}")
  tab.press("enter")
}

// Eight households are promised 19,000 dh a year, in place of the dividend.
pub fn pledge_too_much(tab: BrowserTab) {
  tab.type("Dividend", "0")
  for i, yearly in [4000, 3000, 2000, 2000, 2000, 2000, 2000, 2000] {
    pledge(tab, Family.all[i], yearly)
  }
}

pub fn text_of(tab: BrowserTab, selector: Str) -> Text { tab.texts(css(selector)).join(" | ") }

// Reads each match as a number, such as "−1,200 dh".
pub fn numbers_in(tab: BrowserTab, selector: Str) -> List<Int> {
  tab.texts(css(selector)).map(text => {
    text.replace(",", "").replace("−", "-").replace(" dh", "").to_int() else panic("not a number")
  })
}

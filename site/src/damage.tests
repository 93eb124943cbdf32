// What the page does with a save that can't be read, or whose budgets don't all play back.
import json
import test_tabs { css, role }
import ./pages {
  broken_save, failing_save, first_years, is_asking, notices, open_save, pledge, save_key, text_of,
  thriving_save, unreadable_notice, wait_out_the_run,
}
import ./rules/game
import ./rules/plan { Plan }
import ./rules/vote
import ./save { Saved }

with test_tabs

// The whole thriving game, and a sixty-first budget.
fn overlong_save() -> Text {
  var kept = json.decode<Saved>(thriving_save)
  kept.plans.push(copy kept.plans[59])
  json.encode(kept)
}

test "a broken save says how much came back, and looking around leaves it alone" {
  tab = open_save(broken_save())
  for control in ["Grove", "Families", "Chronicle", "More on fodder"] {
    expect notices(tab) == ["Your save is damaged. It holds 50 years, and 5 came back."]
    tab.click(control)
  }

  tab.reload()
  expect tab.is_visible("Budget for year 6")
  expect notices(tab) == ["Your save is damaged. It holds 50 years, and 5 came back."]
  expect tab.stored(:local, save_key) == broken_save()
}

test "a run over a broken save asks once, and says what would be lost" {
  tab = open_save(broken_save())
  tab.click("Adopt for 5 years")
  expect tab.stored(:local, save_key) == broken_save()
  expect tab.has_text(css("dialog"), "45 years would be lost")
  tab.click("Keep the save")
  wait_out_the_run()
  expect tab.is_visible("Budget for year 6") and tab.stored(:local, save_key) == broken_save()

  tab.click("Adopt for 5 years")
  tab.click("Adopt anyway")
  wait_out_the_run()
  expect tab.is_visible("Budget for year 11") and notices(tab).is_empty() and not is_asking(tab)
  tab.reload()
  expect tab.is_visible("Budget for year 11") and notices(tab).is_empty()

  first_five = json.decode<Saved>(first_years(thriving_save, 5))
  repeated = Plan { fences: 3000, fodder: 6000, presses: 500, dividend: 6000, sharing: :by_need }
  expect tab.stored(:local, save_key)
    == json.encode(Saved { ..first_five, plans: first_five.plans + List.filled(5, repeated) })
}

test "a run over a damaged save keeps the draft's lines, and tells of its cuts" {
  tab = open_save(`{"seed":3,"plans":[{"fodder":2000,"presses":2000,"dividend":14000},{"x":1}]}`)
  tab.type("Dividend", "21500")
  tab.click("Adopt for 5 years")
  tab.click("Adopt anyway")
  wait_out_the_run()
  expect tab.is_visible("Budget for year 7") and tab.is_visible("17,312 dh in the chest")
  expect notices(tab).is_empty()
  expect text_of(tab, ".news").ends_with(" The run cut your budget in years 3, 4, 5 and 6.")
}

test "an unreadable save outlasts Escape, as does the draft, and Start over replaces it" {
  tab = open_save(thriving_save[..300])
  expect tab.is_visible("Budget for year 1") and notices(tab) == [unreadable_notice]
  tab.type("Dividend", "14500")
  tab.click("Adopt for a year")
  expect tab.has_text(css("dialog"), "Whatever it holds would be lost")
  tab.press("escape")
  expect tab.stored(:local, save_key) == thriving_save[..300] and tab.value("Dividend") == "14500"

  tab.click("Start over")
  tab.click("Start a new game")
  expect tab.is_visible("Budget for year 1") and notices(tab).is_empty()
  expect json.decode<Saved>(tab.stored(:local, save_key) else "").plans.is_empty()
}

test "a budget past the sixtieth is damage, and the ending says so" {
  tab = open_save(overlong_save())
  expect text_of(tab, ".verdict h2") == "Gold, but not for everyone"
  expect notices(tab) == ["Your save is damaged. It holds 61 years, and 60 came back."]
  tab.store(:local, save_key, thriving_save)
  expect text_of(tab, ".verdict h2") == "Gold, but not for everyone" and notices(tab).is_empty()
}

test "a save whose list of budgets has a garbled name isn't taken for a new game" {
  tab = open_save(thriving_save.replace("plans", "p0ans"))
  expect tab.is_visible("Budget for year 1") and notices(tab) == [unreadable_notice]
}

test "pledges under a garbled name are damage, and aren't dropped without a yes" {
  tab = open_save(none)
  tab.type("Dividend", "15000")
  pledge(tab, :amghar, 100)
  tab.click("Adopt for a year")
  garbled = (tab.stored(:local, save_key) else "").replace("pledges", "p1edges")
  tab.store(:local, save_key, garbled, is_heard: false)
  tab.reload()
  expect notices(tab) == ["Your save is damaged. It holds 1 year, and 0 came back."]
  expect tab.is_visible("Budget for year 1")
  tab.click("Adopt for a year")
  tab.click("Keep the save")
  expect tab.stored(:local, save_key) == garbled
}

test "a garbled line in the last budget costs that year alone, but a line may be left out" {
  lines = thriving_save.lines()
  tab = open_save(thriving_save.replace(lines[60], lines[60].replace("fences", "f3nces")))
  expect notices(tab) == ["Your save is damaged. It holds 60 years, and 59 came back."]
  expect tab.is_visible("Budget for year 60")

  tab.store(
    :local,
    save_key,
    `{"seed":3,"plans":[{"fodder":2000,"presses":2000,"dividend":14500}]}`,
  )
  expect tab.is_visible("Budget for year 2") and notices(tab).is_empty()
}

test "a garbled name is damage whatever it holds, and a stray one outside the budgets isn't" {
  set_time_limit(120s)
  cut_short = "Your save is damaged. It holds 2 years, and 1 came back."
  deep = "[".repeat(200) + "]".repeat(200)

  // What's added outside the budgets, what's added to the second, and what the page says.
  cases: List<(Text, Text, Text)> = [
    ("", `"note":null,`, cut_short),
    ("", `"note":1,"note":2,`, cut_short),
    ("", `"note":` + deep + ",", cut_short),
    ("", `"__proto__":{},`, cut_short),
    ("", `"Fences":0,`, cut_short),
    ("", `"seed":3,`, cut_short),
    ("", `"known":{},`, cut_short),
    ("", `"skipped":{},`, cut_short),
    (`"note":1,`, `"note":1,`, cut_short),
    ("", `"fodder":0,`, unreadable_notice),
    ("", `"sharing":"by_n3ed",`, unreadable_notice),
    ("", `"fences":0.0,"pledges":null,`, ""),
    (`"note":1,"note":2,`, "", ""),
    (`"note":` + deep + ",", `"f\u0065nces":0,`, ""),
  ]

  lines = `"fodder":2000,"presses":2000,"dividend":14000`
  tab = open_save(none)
  tab.click("Chronicle")
  for (outside, inside, told) in cases {
    budgets = "\{{lines}\},\{{inside}{lines}\}"
    tab.store(:local, save_key, "\{{outside}\"seed\":3,\"plans\":[{budgets}]\}")
    expect notices(tab).join(" | ") == told and tab.is_visible("Budget for year 3") == (told == "")
  }
}

test "the notice stays in view as the page scrolls, clear of the budget" {
  set_time_limit(120s)
  tab = open_save(broken_save())
  width = each(390, 1280)
  tab.resize(width, 800)
  tab.focus("Adopt for a year")
  tab.scroll_by(css("html"), 0.0, 400.0)
  shown = tab.bounding_box(role(:alert))
  expect shown.y == 0.0 and not tab.overflows_horizontally(css("html"))
  if width > 390 { expect tab.bounding_box(css(".desk")).y >= shown.height }
}

type Years = Int where 1 <= it <= 8
type Harm = cut_off(at: u16) | garbled(at: u16, digit: u8) | edited(year: u8, fodder: Size)

fn harmed(sound: Str, harm: Harm) -> Text {
  match harm {
    :cut_off(at) => sound[..Int(at) % sound.size]
    :garbled(at, digit) => {
      spot = Int(at) % sound.size
      "{sound[..spot]}{digit % 10}{sound[spot + 1..]}"
    }
    :edited(year, fodder) => {
      var kept = json.decode<Saved>(sound)
      kept.plans[Int(year) % kept.plans.size].fodder = fodder
      json.encode(kept)
    }
  }
}

test "whatever befalls a save, all its years come back, or the player is told and asked" (
  years: Years,
  harm: Harm,
  is_for_a_run: Bool,
) {
  set_time_limit(120s)
  found = harmed(first_years(failing_save, years), harm)
  tab = open_save(found)
  is_whole = tab.is_visible("Budget for year {years + 1}")
  expect notices(tab).is_empty() == is_whole

  tab.click(if is_for_a_run { "Adopt for 5 years" } else { "Adopt for a year" })
  expect is_asking(tab) == not is_whole
  if not is_whole {
    tab.press("escape")
    wait_out_the_run()
    expect tab.stored(:local, save_key) == found
  }
}

test "a damaged or forged save starts from the beginning" {
  tab = open_save(
    each(
      "goats!",
      `{"seed":3,"plans":[{"dividend":900000}]}`,
      `{"seed":3,"plans":[{"fodder":-500}]}`,
    )
  )
  tab.click("Adopt for a year")
  tab.click("Adopt anyway")
  expect tab.is_visible("Budget for year 2")
}

test "looking, drafting and declining to start over leave a save as it is" {
  // Its replay stops after a year, so saving the game again would lose the later budgets.
  cut_short = json.encode(Saved {
    seed: 3,
    plans: [plan.founding_plan, Plan { dividend: 900_000 }, plan.founding_plan],
  })

  tab = open_save(cut_short)
  expect tab.is_visible("Budget for year 2")
  for control in ["More on fences", "By need", "Reset", "Chronicle", "Start over"] {
    tab.click(control)
  }

  if each(true, false) { tab.click("Keep this game") } else { tab.press("escape") }
  expect tab.stored(:local, save_key) == cut_short
}

test "a save that makes a pledge after year 56 is damaged" {
  var kept = json.decode<Saved>(first_years(thriving_save, 56))
  late = Plan { sharing: :by_need, pledges: [2900; 15] }
  now = game.replay(kept.seed, kept.plans).now
  expect late.cost() <= now.chest and vote.count_yes(vote.poll(now, late)) == 8

  kept.plans.push(late)
  tab = open_save(json.encode(kept))
  expect notices(tab) == ["Your save is damaged. It holds 57 years, and 56 came back."]
}

test "a save whose pledges couldn't have been made is damaged" {
  (pledges, notice): (Str, Str) = each(
    ("[100]", "couldn't be read"),
    ("[150,0,0,0,0,0,0,0,0,0,0,0,0,0,0]", "couldn't be read"),
    ("[-100,0,0,0,0,0,0,0,0,0,0,0,0,0,0]", "couldn't be read"),
    ("[{List.filled(15, "72057594037927900").join(",")}]", "0 came back"),
    ("[{List.filled(15, "9007199254740900").join(",")}]", "0 came back"),
  )

  tab = open_save(`{"seed":3,"plans":[{"dividend":20000,"pledges":` + pledges + "}]}")
  expect notices(tab)[0].contains(notice) and tab.is_visible("Budget for year 1")
}

test "no wrong letter, wherever it is, loses a year of a save unnoticed" {
  sound = first_years(thriving_save, 2)
  for at in 0..sound.size {
    for letter in ["", "0", "x", " ", `"`, "]"] {
      (game, harm) = open("{sound[..at]}{letter}{sound[at + 1..]}")
      expect (harm is none) == (game.years.size == 2)
    }
  }
}

test "a save that plays back whole is sound, however it's laid out" {
  (text, years): (Str, Int) = each(
    (`{"seed":7}`, 0),
    (` { "plans": [], "seed": 7 } `, 0),
    (`{"seed":7,"note":"mine","plans":[{"fodder":2000,"presses":2000,"dividend":14000}]}`, 1),
  )

  (game, harm) = open(text)
  expect harm is none and game.seed == 7 and game.years.size == years
}

// Three years, in which the game writes every name that a budget can have.
fn short_save() -> Text {
  pledging = Plan { ..plan.founding_plan, dividend: 15_000 }.with_pledges([100; 15])
  json.encode(Saved { seed: 3, plans: [plan.founding_plan, pledging, pledging.without_pledges()] })
}

test "whichever letter is wrong, a save passes for sound only if its game has all that's in it" {
  set_time_limit(120s)
  sound = short_save()
  expect open(sound).1 is none
  for at in 0..sound.size {
    for letter in ["", "1", "x", "S"] {
      found = "{sound[..at]}{letter}{sound[at + 1..]}"
      (game, harm) = open(found)
      if harm is none { expect json.encode(Saved(game)) == found }
    }
  }
}

type Budgets = Size where it < 3

test "a budget with a name that the game never writes is lost, with just those after it" (
  name: Text,
  before: Budgets,
  value: Int?,
) {
  written: List<Str> = ["fences", "fodder", "presses", "dividend", "sharing", "pledges"]
  if written.has(name) { return }

  // Each budget's text is split where its first name begins.
  sound = short_save()
  var parts = sound.split_text(`"fences"`).map(part => Text(part))
  parts[before] += "{json.quote(name)}:{json.encode(value)},"
  (game, harm) = open(parts.join(`"fences"`))
  expect harm == some(:cut_short(held: 3, back: before))
  expect game.plans() == json.decode<Saved>(sound).plans[..before]
}

// Making pledges on the page, and being bound by them.
import test_tabs { BrowserTab, css, open_tab }
import ./pages {
  chronicled, drafted, first_years, notices, numbers_in, on_card, open_save, pledge,
  pledge_too_much, run, save_key, save_of, text_of, thriving_save, wait_out_the_run,
}
import ./rules/family { Family }
import ./rules/plan { Line }
import ./rules/steward { play_on_pledges }

with test_tabs

// A row of the sums of the household that's open, counted from 1.
fn sums_row(tab: BrowserTab, row: Int) -> Text { text_of(tab, ".weighing tr:nth-child({row}) td") }

// What each household's account says that it was paid on pledges, if anything.
fn paid_last_year(tab: BrowserTab) -> List<Int> {
  tab.texts(css(".name")).filter_map(name => {
    tab.click(name)
    account = text_of(tab, ".account")
    tab.press("escape")
    paid = try account.cut_text("in wages, ").1
    paid.cut_text(" dh on pledges").0.replace(",", "").to_int()
  })
}

test "four small pledges carry a fence, and Reset drops them" {
  tab = open_tab("/")
  tab.type("Fences", "1500")
  expect text_of(tab, ".outcome") == "4 for, 11 against. It needs 8."
  for surname in ["Agourram", "Amzil", "Anflous"] { tab.click("Pledge more to {surname}") }
  expect text_of(tab, ".outcome") == "7 for, 8 against. It needs 8."
  tab.click("Pledge more to Boulahri")
  expect text_of(tab, ".outcome") == "8 for, 7 against. It would pass."
  expect drafted(tab) == "Agourram 100, Amzil 100, Boulahri 100, Anflous 100"
  expect text_of(tab, ".chest p") == "24,000 dh in the chest | 4,100 dh unspent"
  expect tab.has_text(css(".prospect"), "against 19,900 dh spent.")
  expect text_of(tab, ".pledges small") == "New pledges cost 400 dh this year, and 2,000 dh in all."
  expect tab.count(css(".owed")) == 0

  expect on_card(tab, :boulahri, ".vote") == "Yes +2"
  expect on_card(tab, :boulahri, "q") == "You've pledged us money, and we'll hold you to it."
  expect on_card(tab, :agourram, ".vote") == "Yes +86"
  expect on_card(tab, :agourram, "q") == "Save the seedlings. Our heirs will need trees."
  tab.click("Itto Boulahri")
  expect sums_row(tab, 7) == "Money left in the chest | 376 | 343 | −33"
  expect sums_row(tab, 8) == "Pledges | 0 | 200 | +200"
  expect tab.has_text(css(".weighing .note"), "“Dividend” and “Pledges” count double")
  tab.press("escape")

  tab.click("Reset")
  expect numbers_in(tab, ".amount") == [0, 2000, 2000, 14_000] and drafted(tab) == ""
}

test "a pledge counts double for a household that has fallen into debt" {
  tab = open_tab("/")
  expect on_card(tab, :assafou, ".worry") == "Worry: this year's work"
  tab.click("Adopt for a year")
  expect on_card(tab, :assafou, ".means") == "0 goats · 916 dh in debt"
  expect on_card(tab, :assafou, ".worry") == "Worry: ready money"

  pledge(tab, :assafou, 100)
  expect on_card(tab, :assafou, ".vote") == "Yes +199"
  tab.click("Zaina Assafou")
  expect sums_row(tab, 8) == "Pledges | 0 | 200 | +200"
  expect text_of(tab, ".weighing .note").starts_with(
    "“Dividend” and “Pledges” count double, since ready money is their worry. With their savings,"
  )
}

test "a pledge is a whole number of steps, from nothing to what's in the chest" {
  tab = open_tab("/")
  for (typed, kept) in [
    ("249", "200"), ("250", "300"), ("-100", ""), ("99999999999999999999", "24000"),
    ("99.5", "100"), ("", ""),
  ] {
    tab.type("Pledge to Taleb", typed)
    tab.press("enter")
    expect tab.value("Pledge to Taleb") == kept
  }

  tab.click("Pledge less to Taleb")
  expect drafted(tab) == "" and tab.is_disabled("Reset")
}

test "a pledge outlasts a change of lines or sharing, and its first payment has to fit" {
  tab = open_tab("/")
  pledge(tab, :taleb, 1500)
  tab.type("Fences", "4500")
  tab.click("By need")
  expect text_of(tab, ".chest p") == "24,000 dh in the chest | 0 dh unspent"
  expect tab.count(css(`.portions .line-pledges[style*=" 6.25%"]`)) == 1
  tab.click("Pledge more to Taleb")
  expect tab.is_visible("100 dh too much") and tab.is_visible("Take 100 dh off the budget.")
  expect tab.is_disabled("Adopt for a year") and drafted(tab) == "Taleb 1600"
}

test "pledges crowd out the four lines, and what the chest can't pay is paid later" {
  set_time_limit(120s)
  tab = open_tab("/")
  pledge_too_much(tab)
  expect text_of(tab, ".household:not(.against) .name") == tab.texts(css(".name"))[..8].join(" | ")
  tab.click("Adopt for a year")
  expect tab.is_visible("Budget for year 2") and drafted(tab) == ""
  expect text_of(tab, ".chest p") == "20,708 dh in the chest | 208 dh unspent"
  expect tab.is_visible("Earlier pledges take 19,000 dh this year.")
  expect numbers_in(tab, ".amount") == [0, 500, 1000, 0]
  expect on_card(tab, :amghar, ".owed") == "Still owed: 16,000 dh"

  for _ in 2..5 { tab.click("Adopt for a year") }
  expect text_of(tab, ".chest p") == "18,296 dh in the chest | 0 dh unspent"
  expect tab.is_visible("Earlier pledges take all 18,296 dh, of 19,000 dh due.")
  expect numbers_in(tab, ".amount") == [0, 0, 0, 0]
  expect text_of(tab, ".outcome") == "15 for, 0 against. It would pass."
  expect not tab.has_text(css(".news"), "short")

  tab.click("Adopt for a year")
  expect tab.has_text(css(".news"), "The payments on pledges fell 704 dh short.")
  expect paid_last_year(tab) == [3851, 2889, 1926, 1926, 1926, 1926, 1926, 1926]
  expect tab.texts(css(".owed"))
    == [149, 111, 74, 74, 74, 74, 74, 74].map(owed => "Still owed: {owed} dh")
  tab.click("Adopt for a year")
  expect tab.is_visible("Budget for year 7") and tab.is_visible("31,658 dh in the chest")
  expect tab.count(css(".owed")) == 0 and not tab.has_text(css(".news"), "short")
  expect paid_last_year(tab) == [149, 111, 74, 74, 74, 74, 74, 74]
  expect chronicled(tab, "Pledges") == [19_000, 19_000, 19_000, 19_000, 18_296, 704]
}

test "a run makes its pledges once, and none can be set while it lasts" {
  tab = open_tab("/")
  tab.type("Dividend", "14500")
  pledge(tab, :taleb, 100)
  tab.click("Adopt for 5 years")
  expect tab.is_disabled("Pledge to Taleb") and tab.is_disabled("Pledge more to Taleb")
  expect tab.is_disabled("Win the vote")
  wait_out_the_run()
  expect tab.is_visible("Budget for year 6") and not tab.is_disabled("Pledge to Taleb")

  lines = `"fences":0,"fodder":2000,"presses":2000,"dividend":14500,"sharing":"equally"`
  first = "\{{lines},\"pledges\":[0,0,0,0,0,0,0,0,0,0,0,0,0,100,0]}"
  expect tab.stored(:local, save_key)
    == "\{\"seed\":3,\"plans\":[{first}{",\{{lines}}".repeat(4)}]}"
}

fn win_two_fences(tab: BrowserTab) {
  tab.type("Fences", "3000")
  tab.type("Fodder", "4000")
  tab.type("Dividend", "10000")
  expect text_of(tab, ".outcome") == "3 for, 12 against. It needs 8."
  expect on_card(tab, :agourram, ".vote").starts_with("Yes")
  tab.click("Win the vote")
}

test "Win the vote keeps a friend whom the emptier chest would lose, and adopts nothing" {
  tab = open_tab("/")
  win_two_fences(tab)
  expect drafted(tab)
    == "Agourram 100, Amzil 300, Boulahri 300, Anflous 200, Igider 200, Assafou 200"
  expect text_of(tab, ".outcome") == "8 for, 7 against. It would pass."
  expect tab.is_visible("Budget for year 1") and tab.stored(:local, save_key) is none

  run(tab)
  expect tab.is_visible("Budget for year 6") and tab.is_visible("19,588 dh in the chest")
  expect tab.count(css(".owed")) == 0
  expect on_card(tab, :boulahri, ".means").ends_with(" · 668 dh in debt")
  expect chronicled(tab, "Pledges") == [1300, 1300, 1300, 1300, 1300]
}

test "pledges bind after a reload, and later ones run beside them" {
  tab = open_tab("/")
  win_two_fences(tab)
  tab.click("Adopt for a year")
  tab.reload()
  expect text_of(tab, ".chest p") == "23,192 dh in the chest | 2,892 dh unspent"
  expect tab.is_visible("Earlier pledges take 1,300 dh this year.")
  expect tab.has_text(css(".prospect"), "against 20,300 dh spent.")
  expect numbers_in(tab, ".amount") == [3000, 4000, 2000, 10_000] and drafted(tab) == ""
  expect text_of(tab, ".outcome") == "15 for, 0 against. It would pass."
  expect on_card(tab, :amzil, ".owed") == "Still owed: 1,200 dh"
  tab.click("Ali Amzil")
  expect sums_row(tab, 8) == "Pledges | 300 | 300 | 0"
  expect tab.has_text(css(".account"), "600 dh in wages, 300 dh on pledges and 667 dh as dividend,")
  tab.press("escape")

  tab.type("Oil presses", "3000")
  tab.type("Dividend", "9000")
  expect text_of(tab, ".outcome") == "6 for, 9 against. It needs 8."
  tab.click("Win the vote")
  expect drafted(tab) == "Tamri 100, Assafou 100"
  tab.click("Adopt for a year")
  expect tab.is_visible("Budget for year 3") and tab.is_visible("24,488 dh in the chest")
  expect tab.is_visible("Earlier pledges take 1,500 dh this year.")
  expect on_card(tab, :assafou, ".owed") == "Still owed: 1,000 dh"
}

test "Win the vote replaces the draft's pledges, with none if none are needed" {
  tab = open_tab("/")
  tab.type("Fences", "1500")
  tab.type("Fodder", "4000")
  tab.type("Dividend", "11000")
  expect text_of(tab, ".outcome") == "7 for, 8 against. It needs 8."
  pledge(tab, :amghar, 500)
  tab.click("Win the vote")
  expect drafted(tab) == "Tamri 100"

  tab.click("Reset")
  tab.type("Dividend", "14500")
  if each(true, false) { pledge(tab, :amghar, 9000) }
  tab.click("Win the vote")
  expect drafted(tab) == "" and text_of(tab, ".outcome") == "15 for, 0 against. It would pass."
}

test "if nothing would pass, Win the vote says so until the draft changes, and leaves it alone" {
  hopeless = "No pledges that the chest can pay for would pass it."
  tab = open_tab("/")
  tab.type("Fences", "4500")
  pledge(tab, :taleb, 100)
  tab.click("Win the vote")
  expect tab.is_visible(hopeless)
  expect numbers_in(tab, ".amount") == [4500, 2000, 2000, 14_000] and drafted(tab) == "Taleb 100"

  match each("Reset", "Less on fences", "By need", "Pledge more to Taleb", "another tab") {
    "another tab" => open_tab("/").click("Adopt for a year")
    control => tab.click(control)
  }

  expect not tab.is_visible(hopeless)
}

test "the last pledges are made in year 56, and the ending says what's still owed" {
  set_time_limit(120s)
  tab = open_save(first_years(thriving_save, 55))
  for line in Line.all { tab.type(line.label, "0") }
  for family in Family.all { pledge(tab, family, 3500) }
  expect text_of(tab, ".outcome") == "10 for, 5 against. It would pass."
  tab.click("Adopt for a year")
  expect tab.count(css(".pledge")) == 0 and tab.is_disabled("Win the vote")
  expect tab.texts(css(".pledges small")) == [
    "Earlier pledges take all 32,008 dh, of 52,500 dh due.",
    "No pledge can be made after year 56.",
  ]

  for _ in 57..=60 { tab.click("Adopt for a year") }
  for _ in 0..2 {
    expect text_of(tab, ".verdict h2") == "A forest waiting for its presses"
    expect tab.texts(css(".hopes strong"))[2] == "15 of 15 ✓" and notices(tab).is_empty()
    expect text_of(tab, ".unpaid") == "71,268 dh is still owed on pledges, and will never be paid."
    tab.reload()
  }

  expect chronicled(tab, "Pledges", latest: 5).sum() == 15 * 3500 * 5 - 71_268
}

test "a pledge that's made in year 56 is paid in full by the last harvest" {
  set_time_limit(120s)
  tab = open_save(first_years(thriving_save, 55))
  tab.type("Dividend", "12500")
  pledge(tab, :taleb, 100)
  expect text_of(tab, ".outcome") == "13 for, 2 against. It would pass."
  run(tab)
  expect text_of(tab, ".verdict h2") == "Gold, but not for everyone"
  expect text_of(tab, ".hopes strong") == "93 of 90 ✓ | 1,021 of 900 ✓ | 14 of 15"
  expect not tab.has_text(css(".verdict"), "cut") and not tab.has_text(css(".verdict"), "owed")
  expect chronicled(tab, "Pledges", latest: 6) == [0, 100, 100, 100, 100, 100]
}

test "the hands follow a pledge as it's typed, and the field follows the draft afterward" {
  tab = open_tab("/")
  tab.focus("Pledge to Taleb")
  for digit in ["1", "2", "6", "0"] { tab.press(digit) }
  expect tab.value("Pledge to Taleb") == "1260"
  expect text_of(tab, ".outcome") == "1 for, 14 against. It needs 8."
  expect tab.is_visible("4,700 dh unspent")

  (control, left): (Str, Str) =
    each(("By need", "Taleb 1300"), ("Pledge more to Taleb", "Taleb 1400"), ("Reset", ""))
  tab.click(control)
  expect drafted(tab) == left
}

test "sixty years of bought votes come back from their save, with every dirham paid or owed" {
  set_time_limit(120s)

  // Each of these games makes many pledges, and falls behind on them.
  played = play_on_pledges(each(1, 3))
  expect played.years.count(year => year.plan.pledged() > 0) >= 15
  expect played.years.any(year => year.start.due() > year.start.chest)

  tab = open_save(save_of(played))
  expect tab.is_visible("After sixty harvests") and notices(tab).is_empty()
  var paid = chronicled(tab, "Pledges")
  for _ in 0..2 {
    tab.click("Next page")
    paid += chronicled(tab, "Pledges")
  }

  expect paid.size == 60
  expect paid.sum() + played.now.owed() == 5 * played.years.sum(year => year.plan.pledged())
}

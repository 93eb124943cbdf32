// A save is a replay, so any change to the economy or the dice changes the games that players have
// saved, and can cut them short. golden/ has two whole games as they were saved in January 2027,
// and a ledger of each. Most of their budgets passed by one vote.
//
// If these tests fail, players' games have changed too. Don't record the games again to pass them.
import json
import test_tabs
import ./pages { failing_save, notices, numbers_in, open_save, text_of, thriving_save }
import ./rules/game { replay }
import ./rules/vote
import ./rules/year { Year }
import ./save { Saved }

const thriving_ledger: Str = embed "golden/thriving.txt"
const failing_ledger: Str = embed "golden/failing.txt"

// A year's line in a ledger. The outlooks are there to show a slip that doesn't turn a vote here,
// but would in somebody else's game.
fn ledger_line(year: Year) -> Text {
  (votes, end) = (vote.poll(year.start, year.plan), year.end)
  [
    "{year.start.year} {year.rain.name}",
    "yes={vote.count_yes(votes)}",
    "standing={votes.sum(ballot => ballot.standing.total())}",
    "proposed={votes.sum(ballot => ballot.proposed.total())}",
    "chest={end.chest}",
    "presses={end.press_capacity}",
    "trees={end.grove.trees().size}",
    "ages={end.grove.trees().sum(tree => Int(tree.age))}",
    "goats={end.goats()}",
    "savings={end.households.sum(household => household.savings)}",
  ].join(" ")
}

test "a saved game replays to the same figures in each of its sixty years" {
  (text, ledger) = each((thriving_save, thriving_ledger), (failing_save, failing_ledger))
  kept = json.decode<Saved>(text)
  years = replay(kept.seed, kept.plans).years
  for i, year in years { expect ledger_line(year) == ledger.lines()[i] }
  expect years.size == 60
}

// The test above runs native code. These run the JavaScript that players get.
test "the page opens the thriving game at the ending that it had" with test_tabs {
  tab = open_save(thriving_save)
  expect text_of(tab, ".verdict h2") == "Gold, but not for everyone"
  expect text_of(tab, ".hopes strong") == "93 of 90 ✓ | 964 of 900 ✓ | 14 of 15"
  tab.click("Families")
  expect numbers_in(tab, ".fortunes td:nth-child(5)") == [
    33_602, 41_208, 22_692, 40_970, 24_814, 19_548, 36_710, 32_704, 23_898, 38_677, 20_697, 34_760,
    33_279, 13_690, 19_213,
  ]
}

test "the page opens the failing game at the ending that it had" with test_tabs {
  tab = open_save(failing_save)
  expect text_of(tab, ".verdict h2") == "The goats had the last word"
  expect text_of(tab, ".hopes strong") == "22 of 90 | 201 of 900 | 0 of 15"
  tab.click("Families")
  expect numbers_in(tab, ".fortunes td:nth-child(5)") == [
    -7308, -7036, -17_965, 2704, -6836, -4394, 6746, 6726, -74, 10_987, 1698, 9066, 118, -2594,
    -14_523,
  ]
}

test "a game that was saved before there were pledges ends with no word of anything owed"
    with test_tabs {
  tab = open_save(thriving_save)
  expect text_of(tab, ".verdict h2") == "Gold, but not for everyone"
  expect text_of(tab, ".hopes strong") == "93 of 90 ✓ | 964 of 900 ✓ | 14 of 15"
  expect notices(tab).is_empty() and not tab.screen().contains("owed")
}

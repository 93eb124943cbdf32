import ./rules/outlook { Forecast, Outlook }
import ./rules/plan { Plan, Sharing, founding_plan }
import ./rules/pledge { no_pledges }
import ./rules/steward { play_well }
import ./rules/village

test "a household with nothing at stake speaks of its worry" {
  ballots = vote.poll(village.founding(), founding_plan)
  expect speech(ballots[0], 1) == "No change for us. Just keep the goats fed."
  expect speech(ballots[2], 1) == "No change for us. We could use some cash."
}

// The plain fact that each reason speaks of.
fn fact(reason: Concern, forecast: Forecast, index: Size) -> Int {
  match reason {
    :herd => forecast.harvest.fed
    :drought => forecast.fed_in_drought
    :wages => forecast.harvest.pressed
    :presses => forecast.pressed_later
    :seedlings => forecast.safe_spots
    :dividend => forecast.dividends[index]
    :reserve => forecast.chest
    :pledges => forecast.payments[index]
  }
}

type Steps = Int where 0 <= it <= 12

test "what a household says would rise or fall really would" (
  seed: u32,
  years: Steps,
  steps: (Steps, Steps, Steps, Steps),
  sharing: Sharing,
  pledges: [Steps; 15]?,
) {
  now = play_well(seed, years).now
  var yearly = no_pledges
  for i, count in pledges else [0; 15] { yearly[i] = count * 100 }
  proposal = Plan {
    fences: steps.0 * 1500,
    fodder: steps.1 * 1000,
    presses: steps.2 * 1000,
    dividend: steps.3 * 1500,
    sharing,
  }.with_pledges(yearly)

  (before, after) = (Forecast(now, now.standing_plan()), Forecast(now, proposal))
  for index, ballot in vote.poll(now, proposal) {
    reason = ballot.reason() else continue
    rise = fact(reason, after, index) - fact(reason, before, index)
    expect if ballot.is_yes() { rise > 0 } else { rise < 0 }
    if reason is :herd | :drought { expect ballot.household.goats > 0 }
    if reason is :wages | :presses { expect ballot.household.family.hands > 0 }
  }
}

// Words that tell each speech from all the others: what it's about, and which way that would go.
table telltales(reason: Concern, is_yes: Bool) -> (Str, Str) {
  :herd      | true  => ("more milk", "Fatter goats")
  :herd      | false => ("less milk", "what are our goats to eat")
  :drought   | true  => ("better chance in a drought", "will have more")
  :drought   | false => ("drought would hit", "will have even less")
  :wages     | true  => ("earn more", "more pay")
  :wages     | false => ("earn less", "less pay")
  :presses   | true  => ("more work", "More oil")
  :presses   | false => ("less work", "Less oil")
  :seedlings | true  => ("More seedlings", "Save the seedlings")
  :seedlings | false => ("Fewer seedlings", "trees to the goats")
  :dividend  | true  => ("dividend would go up", "bigger dividend")
  :dividend  | false => ("dividend would go down", "dividend alone")
  :reserve   | true  => ("more in the chest", "fuller chest")
  :reserve   | false => ("less in the chest", "chest down")
  :pledges   | true  => ("pledged us money", "money, pledged")
  :pledges   | false => ("less than we were pledged", "is a pledge")
}

test "each speech names its reason, and agrees with its vote" {
  (households, standing) = (village.founding().households, Outlook { worths: List.filled(8, 0) })
  for reason in Concern.all {
    for change in [1, -1] {
      proposed = Outlook {
        worths: Concern.all.map(concern => if concern == reason { change } else { 0 }),
      }

      (mild, blunt) = telltales(reason, change > 0)
      expect speech(Ballot { household: households[0], standing, proposed }, 1).contains(mild)
      expect speech(Ballot { household: households[1], standing, proposed }, 1).contains(blunt)
    }
  }
}

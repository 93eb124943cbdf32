import ./plan { Sharing, founding_plan }
import ./steward { only_to }

fn supporters(proposal: Plan) -> List<Text> {
  poll(village.founding(), proposal)
    .filter(ballot => ballot.is_yes())
    .map(ballot => "{ballot.household.family.surname}")
}

test "nobody objects to last year's plan, and nobody has a reason to" {
  expect poll(village.founding(), founding_plan)
    .all(ballot => ballot.is_yes() and ballot.reason() is none)
}

test "a bare fence is voted down by the herders" {
  fence = Plan { ..founding_plan, fences: 1500 }
  ballots = poll(village.founding(), fence)
  expect supporters(fence) == ["Afoulki", "Igider", "Taleb", "Assafou"]
  expect (ballots[0].reason(), ballots[13].reason()) == (some(:herd), some(:seedlings))
  expect refusal(village.founding(), fence) == :outvoted(4)
}

test "the same fence passes once it's sweetened with fodder or a dividend" {
  expect refusal(village.founding(), Plan { ..founding_plan, fences: 1500, fodder: 4000 }) is none
  expect refusal(village.founding(), Plan { ..founding_plan, fences: 1500, dividend: 18_500 })
    is none
}

test "sharing by goats pleases just those who have at least the average ten" {
  expect supporters(Plan { ..founding_plan, sharing: :by_goats })
    == ["Amghar", "Ouhmad", "Bounit", "Agourram", "Idbella", "Azenkd", "Oubaha"]
}

test "no number of votes spends what isn't in the chest" {
  feast = Plan { ..founding_plan, dividend: 20_500 }
  expect supporters(feast).size == 15
  expect refusal(village.founding(), feast) == :too_dear(500)
}

test "a household that loses one dirham is against, and one that breaks even is for" {
  household = village.founding().households[0]
  standing = Outlook { worths: [100, 0, 0, 0, 0, 50, 0, 0] }
  even = Ballot { household, standing, proposed: Outlook { worths: [70, 0, 0, 0, 0, 80, 0, 0] } }
  short = Ballot { household, standing, proposed: Outlook { worths: [70, 0, 0, 0, 0, 79, 0, 0] } }
  expect count_yes([even, short, short]) == 1
  expect (even.reason(), short.reason()) == (some(:dividend), some(:herd))
}

test "last year's sweetener is what the households now expect" {
  spoiled = Village { ..village.founding(), last_plan: Plan { ..founding_plan, dividend: 18_500 } }
  expect refusal(spoiled, founding_plan) == :outvoted(0)

  // With 18,000 in the chest, the sweetener is cut before they compare.
  expect refusal(Village { ..spoiled, chest: 18_000 }, founding_plan) is none
}

test "a pledge is the reason only if it pushed harder than anything else" {
  (household, other) = (village.founding().households[0], each(0..7))
  standing = Outlook { worths: List.filled(8, 0) }
  for (pledged, reason) in [(100, Concern.all[other]), (101, Concern.pledges)] {
    var worths = List.filled(8, 0)
    worths[other] = 100
    worths[Int(Concern.pledges)] = pledged
    expect Ballot { household, standing, proposed: Outlook { worths } }.reason() == reason
  }
}

test "a pledge counts double for ready money, whether that's the head's worry or debt's" {
  var now = village.founding()
  now.households[0].savings = -1
  ballots = poll(now, founding_plan.with_pledges([100; 15]))
  expect ballots.map(ballot => ballot.change(:pledges))
    == [200, 100, 200, 100, 100, 100, 100, 100, 200, 100, 100, 100, 100, 100, 100]
}

test "a pledge to one household costs the votes of those who get nothing" {
  pledges = only_to(:taleb, 1000)
  expect supporters(founding_plan.with_pledges(pledges)) == ["Taleb"]
  expect poll(village.founding(), founding_plan.with_pledges(pledges))[0].reason() == :reserve
}

test "earlier pledges count under both plans, at what the chest can pay of them" {
  var now = village.founding()
  now.households[0].owed.running[3] = 3000
  now.households[1].owed.arrears = 1000
  now.chest = 2000
  ballots = poll(now, Plan {})
  expect ballots[..3].map(ballot => ballot.standing.of(:pledges)) == [1500, 500, 0]
  expect ballots.all(ballot => ballot.proposed == ballot.standing)
}

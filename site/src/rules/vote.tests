import ./plan { Sharing, old_ways }

fn supporters(proposal: Plan) -> List<Text> {
  poll(village.founding(), proposal)
    .filter(ballot => ballot.is_yes())
    .map(ballot => "{ballot.household.family.surname}")
}

test "nobody objects to last year's plan, and nobody has a reason to" {
  expect poll(village.founding(), old_ways)
    .all(ballot => ballot.is_yes() and ballot.reason() is none)
}

test "a bare fence is voted down by the herders" {
  fence = Plan { ..old_ways, fences: 1500 }
  ballots = poll(village.founding(), fence)
  expect supporters(fence) == ["Afoulki", "Igider", "Taleb", "Assafou"]
  expect (ballots[0].reason(), ballots[13].reason()) == (some(:herd), some(:seedlings))
  expect refusal(village.founding(), fence) == :outvoted(4)
}

test "the same fence passes once it's sweetened with fodder or a dividend" {
  expect refusal(village.founding(), Plan { ..old_ways, fences: 1500, fodder: 4000 }) is none
  expect refusal(village.founding(), Plan { ..old_ways, fences: 1500, dividend: 18_500 }) is none
}

test "sharing by goats pleases just those who have at least the average ten" {
  expect supporters(Plan { ..old_ways, sharing: :by_goats })
    == ["Amghar", "Ouhmad", "Bounit", "Agourram", "Idbella", "Azenkd", "Oubaha"]
}

test "no number of votes spends what isn't in the chest" {
  feast = Plan { ..old_ways, dividend: 20_500 }
  expect supporters(feast).size == 15
  expect refusal(village.founding(), feast) == :too_dear(500)
}

test "a household that loses one dirham is against, and one that breaks even is for" {
  household = village.founding().households[0]
  standing = Outlook { worths: [100, 0, 0, 0, 0, 50, 0] }
  even = Ballot { household, standing, proposed: Outlook { worths: [70, 0, 0, 0, 0, 80, 0] } }
  short = Ballot { household, standing, proposed: Outlook { worths: [70, 0, 0, 0, 0, 79, 0] } }
  expect count_yes([even, short, short]) == 1
  expect (even.reason(), short.reason()) == (some(:dividend), some(:herd))
}

test "last year's sweetener is what the households now expect" {
  spoiled = Village { ..village.founding(), last_plan: Plan { ..old_ways, dividend: 18_500 } }
  expect refusal(spoiled, old_ways) == :outvoted(0)

  // With 18,000 in the chest, the sweetener is cut before they compare.
  expect refusal(Village { ..spoiled, chest: 18_000 }, old_ways) is none
}

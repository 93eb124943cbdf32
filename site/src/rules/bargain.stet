// "Win the vote": finding the cheapest pledges that would carry a budget.
import ./family { household_count }
import ./outlook { Concern, Forecast, Outlook, multiplier, pledges_move_two_rows }
import ./plan { Plan }
import ./pledge { Yearly, no_pledges, pledge_step }
import ./village { Village }
import ./vote { Ballot, can_pass, loses_nothing, majority, poll, refusal }

// Returns the draft with the cheapest new pledges that make it pass, in place of its own.
//
// Pledges empty the chest, which raises everyone's price. So this starts from none, and meets the
// eight lowest prices until they stop rising. No round offers more than a win has to cost.
pub fn cheapest_win(village: Village, draft: Plan) -> Plan? {
  claim if result is some(won) {
    can_pass(village, won) and won.without_pledges() == draft.without_pledges()
  }

  // If any pledges would pass it, this finds some that cost no more.
  claim every rival: Plan {
    if wins(village, draft, rival) { result is some(won) and won.pledged() <= rival.pledged() }
  }

  var offer = draft.without_pledges()
  loop {
    invariant offer.without_pledges() == draft.without_pledges()
    invariant every rival: Plan {
      if wins(village, draft, rival) { offer.pledged() <= rival.pledged() }
    }

    match refusal(village, offer) {
      none => return offer
      some(:outvoted(_)) => offer = raised(village, offer)
      some(:too_dear(_) | :too_late_to_pledge) => return none
    }
  }
}

// The rival is the draft with other pledges, and passes.
spec fn wins(village: Village, draft: Plan, rival: Plan) -> Bool {
  rival.without_pledges() == draft.without_pledges()
    and poll(village, rival) returns _
    and can_pass(village, rival)
}

// Pledges its price to each of the eight households that ask least, with the chest as this offer
// would leave it.
fn raised(village: Village, offer: Plan) -> Plan {
  claim result.without_pledges() == offer.without_pledges()
  claim every rival: Plan {
    if wins(village, offer, rival) and offer.pledged() <= rival.pledged() {
      result.pledged() <= rival.pledged()
    }
  }

  ballots = poll(village, offer)
  prices = ballots.map(ballot => price(ballot, village.year))
  is_chosen = eight_lowest(prices, village.households.map(household => household.fortune()))
  var pledges = no_pledges
  for at in 0..household_count {
    invariant every i in 0..15 {
      pledges[i] == if i < at and is_chosen[i] { prices[i] } else { 0 }
    }

    if is_chosen[at] { pledges[at] = prices[at] }
  }

  prove every rival: Plan {
    if wins(village, offer, rival) and offer.pledged() <= rival.pledged() {
      pledges.sum() <= rival.pledged()
    }
  } by {
    if wins(village, offer, rival) and offer.pledged() <= rival.pledged() {
      votes = poll(village, rival)
      prove every i in 0..15 {
        if loses_nothing(votes[i]) { prices[i] <= rival.pledge(i) }
      } by {
        prices_only_rise(village, offer, rival, ballots, votes, i)
      }

      lowest_cost_least(prices, is_chosen, pledges, votes, rival.new_pledges())
    }
  }

  offer.with_pledges(pledges)
}

// The least pledge that makes up for whatever else the household loses.
fn price(ballot: Ballot, year: Size) -> Yearly {
  claim every yearly: Yearly { (result <= yearly) == makes_up(yearly, ballot, year) }

  loss = max(ballot.change(:pledges) - ballot.gain(), 0)
  loss.ceil_div(pledge_step * multiplier(:pledges, ballot.household, year)) * pledge_step
}

spec fn makes_up(yearly: Int, ballot: Ballot, year: Size) -> Bool {
  worth = if ballot.household.worry(year) == :ready_money { 2 * yearly } else { yearly }
  apart_from_pledges(ballot.proposed) + worth >= apart_from_pledges(ballot.standing)
}

spec fn apart_from_pledges(outlook: Outlook) -> Int { outlook.worths.sum() - outlook.of(:pledges) }

// A tie goes to the smaller fortune, and then to the household that's listed first.
fn eight_lowest(prices: [Yearly], fortunes: [Int]) -> List<Bool> {
  require prices.size == 15 and fortunes.size == 15
  claim result.size == 15 and result.count(is_chosen => is_chosen) == 8
  claim come_first(result, prices, fortunes)

  places = List.filled_by(household_count, i => i)
  var is_chosen = List.filled(household_count, false)
  for round in 0..majority {
    invariant is_chosen.size == 15 and is_chosen.count(is_taken => is_taken) == round

    // Each round takes the first of those that are left, so the chosen stay ahead of the rest.
    invariant come_first(is_chosen, prices, fortunes)

    next = places.min_by(i => (is_chosen[i], prices[i], fortunes[i], i)) else panic("no households")
    is_chosen[next] = true
  }

  is_chosen
}

spec fn come_first(is_chosen: [Bool], prices: [Yearly], fortunes: [Int]) -> Bool {
  every i in 0..15 {
    every j in 0..15 {
      if is_chosen[i] and not is_chosen[j] {
        (prices[i], fortunes[i], i) < (prices[j], fortunes[j], j)
      }
    }
  }
}

// A rival that pledges more in all leaves less in the chest, so a household that votes for it must
// be getting at least the price that it asked of the offer.
proof fn prices_only_rise(
  village: Village,
  offer: Plan,
  rival: Plan,
  ballots: List<Ballot>,
  votes: List<Ballot>,
  i: Int,
) {
  require 0 <= i < 15
  require rival.without_pledges() == offer.without_pledges() and offer.pledged() <= rival.pledged()
  require poll(village, offer) returns _ and poll(village, offer) == ballots
  require poll(village, rival) returns _ and poll(village, rival) == votes
  claim if loses_nothing(votes[i]) { makes_up(rival.pledge(i), ballots[i], village.year) }

  (mine, theirs) = (Forecast(village, offer), Forecast(village, rival))
  standing = Forecast(village, village.standing_plan())
  prove mine.harvest == theirs.harvest
  prove mine.dividends == theirs.dividends
  prove mine.fed_in_drought == theirs.fed_in_drought
  prove mine.pressed_later == theirs.pressed_later and mine.safe_spots == theirs.safe_spots
  prove theirs.chest <= mine.chest
  prove theirs.payments[i] == standing.payments[i] + rival.pledge(i)

  pledges_move_two_rows(village, mine, theirs, i)
  (asked, cast) = (ballots[i], votes[i])
  prove asked.standing == cast.standing
  prove every concern: Concern {
    concern is :reserve | :pledges or cast.proposed.of(concern) == asked.proposed.of(concern)
  }

  prove cast.proposed.of(:reserve) <= asked.proposed.of(:reserve)
  prove cast.proposed.of(:pledges) - cast.standing.of(:pledges)
    == if asked.household.worry(village.year) == :ready_money {
      2 * rival.pledge(i)
    } else {
      rival.pledge(i)
    }

  prove apart_from_pledges(cast.proposed) <= apart_from_pledges(asked.proposed)
}

// No eight votes come cheaper than the eight lowest prices.
proof fn lowest_cost_least(
  prices: [Yearly],
  is_chosen: [Bool],
  pledges: [Yearly],
  votes: [Ballot],
  offered: [Yearly],
) {
  require prices.size == 15 and is_chosen.size == 15 and pledges.size == 15
  require votes.size == 15 and offered.size == 15
  require is_chosen.count(is_taken => is_taken) == 8
    and votes.count(vote => loses_nothing(vote)) >= 8
  require every i in 0..15 {
    pledges[i] == (if is_chosen[i] { prices[i] } else { 0 })
      and (if loses_nothing(votes[i]) { prices[i] <= offered[i] })
      and every j in 0..15 {
        if is_chosen[i] and not is_chosen[j] { prices[i] <= prices[j] }
      }
  }

  claim pledges.sum() <= offered.sum()

  // Against the dearest of the eight, a chosen household saves money and any other costs extra.
  dearest = pledges.max() else 0
  prove every i in 0..15 {
    if is_chosen[i] { prices[i] <= dearest } else { dearest <= prices[i] }
  }

  prove every n in 0..=15 {
    pledges[..n].sum() - dearest * is_chosen[..n].count(is_taken => is_taken)
      <= offered[..n].sum() - dearest * votes[..n].count(vote => loses_nothing(vote))
  }
}

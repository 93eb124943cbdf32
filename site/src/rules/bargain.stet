// "Win the vote": finding the cheapest pledges that would carry a budget.
import ./outlook { weight }
import ./plan { Plan }
import ./pledge { Pledges, Yearly, no_pledges, pledge_step }
import ./village { Village }
import ./vote { Ballot, can_pass, majority, poll, refusal }

// Returns the draft with the cheapest new pledges that make it pass, in place of its own.
//
// Pledges empty the chest, which raises everyone's price. So this starts from none, and meets the
// eight lowest prices until they stop rising. No round offers more than a win has to cost.
pub fn cheapest_win(village: Village, draft: Plan) -> Plan? {
  claim if result is some(won) {
    can_pass(village, won) and won.without_pledges() == draft.without_pledges()
  }

  var offer = draft.without_pledges()
  loop {
    match refusal(village, offer) {
      none => return offer
      some(:outvoted(_)) => offer = offer.with_pledges(lowest_prices(village, offer))
      some(:too_dear(_) | :too_late_to_pledge) => return none
    }
  }
}

// Pledges its price to each of the eight households that ask least, with the chest as this offer
// would leave it. A tie goes to the smaller fortune, and then to the one that's listed first.
fn lowest_prices(village: Village, offer: Plan) -> Pledges {
  prices = poll(village, offer).map(ballot => price(ballot, village.year))
  queue = List.filled_by(15, i => i).sorted_by(i => (prices[i], village.households[i].fortune(), i))
  var pledges = no_pledges
  for i in queue[..majority] { pledges[i] = prices[i] }
  pledges
}

// The least pledge that makes up for whatever else the household loses.
fn price(ballot: Ballot, year: Size) -> Yearly {
  loss = max(ballot.change(:pledges) - ballot.gain(), 0)
  loss.ceil_div(pledge_step * weight(:pledges, ballot.household, year)) * pledge_step
}

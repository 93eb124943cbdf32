// The budget that's being drafted, and how the assembly would vote on it.
import ./rules/bargain { cheapest_win }
import ./rules/plan { Line, Plan, Sharing }
import ./rules/pledge { Place, Yearly }
import ./rules/vote
import ./session

// This is none until the player changes the budget that's offered.
var edited: Plan? = none

// Whether "Win the vote" has failed on the draft as it stands.
pub var is_unwinnable = false

pub live proposal = @edited else session.now.standing_plan()
pub live ballots = vote.poll(session.now, @proposal)
pub live refusal = vote.refusal(session.now, @proposal)

fn redraft(budget: Plan?) {
  @edited = budget
  @is_unwinnable = false
}

pub fn set_amount(line: Line, amount: Size) {
  var changed = @proposal
  changed.set(line, amount)
  redraft(changed)
}

pub fn set_sharing(sharing: Sharing) { redraft(Plan { ..@proposal, sharing }) }

pub fn set_pledge(place: Place, yearly: Yearly) {
  var pledges = @proposal.new_pledges()
  pledges[place] = yearly
  redraft(@proposal.with_pledges(pledges))
}

pub fn win_the_vote() {
  if cheapest_win(session.now, @proposal) is some(won) {
    redraft(won)
  } else {
    @is_unwinnable = true
  }
}

pub fn discard() { redraft(none) }

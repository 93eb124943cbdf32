// The assembly. Each household compares a proposal with last year's plan, for itself alone.
import ./family { household_count }
import ./household { Household }
import ./outlook { Concern, Forecast, Outlook }
import ./plan { Plan }
import ./village { Village, all_due }

pub const majority = household_count / 2 + 1

// A household's outlook if last year's plan is repeated, and if the proposal is adopted.
pub data Ballot { household: Household, standing: Outlook, proposed: Outlook }

pub fn Ballot.change(self, concern: Concern) -> Int {
  claim result == @proposed.worths[Int(concern)] - @standing.worths[Int(concern)]

  @proposed.of(concern) - @standing.of(concern)
}

pub fn Ballot.gain(self) -> Int {
  claim result == @proposed.worths.sum() - @standing.worths.sum()

  @proposed.total() - @standing.total()
}

pub spec fn loses_nothing(ballot: Ballot) -> Bool {
  ballot.proposed.worths.sum() >= ballot.standing.worths.sum()
}

// A household that loses nothing doesn't stand in the way.
pub fn Ballot.is_yes(self) -> Bool {
  claim result == loses_nothing(self)

  @gain() >= 0
}

// The concern that pushed hardest toward the way that the household voted.
pub fn Ballot.reason(self) -> Concern? {
  claim (result is none) == every concern: Concern { @change(concern) == 0 }
  claim if result is some(reason) {
    if @is_yes() {
      @change(reason) > 0 and every other: Concern { @change(other) <= @change(reason) }
    } else {
      @change(reason) < 0 and every other: Concern { @change(other) >= @change(reason) }
    }
  }

  // Pledges lose a tie to any other concern.
  claim if result == :pledges {
    every other: Concern { other == :pledges or @change(other) != @change(:pledges) }
  }

  direction = if @is_yes() { 1 } else { -1 }
  strongest = try Concern.all.max_by(concern => direction * @change(concern))
  if @change(strongest) == 0 { none } else { strongest }
}

pub fn poll(village: Village, proposal: Plan) -> List<Ballot> {
  claim result.size == 15
  claim every i in 0..15 {
    result[i].household == village.households[i]
      and result[i].standing == Outlook(village, Forecast(village, village.standing_plan()), i)
      and result[i].proposed == Outlook(village, Forecast(village, proposal), i)
  }

  claim if proposal == village.standing_plan() {
    every ballot in result { loses_nothing(ballot) }
  }

  standing = Forecast(village, village.standing_plan())
  proposed = Forecast(village, proposal)
  List.filled_by(household_count, i => Ballot {
    household: village.households[i],
    standing: Outlook(village, standing, i),
    proposed: Outlook(village, proposed, i),
  })
}

pub fn count_yes(ballots: [Ballot]) -> Size {
  claim result == ballots.count(ballot => loses_nothing(ballot))

  ballots.count(ballot => ballot.is_yes())
}

// This counts for itself, so that it can't share a slip with `count_yes`.
pub spec fn has_majority(village: Village, proposal: Plan) -> Bool {
  poll(village, proposal).count(ballot => loses_nothing(ballot)) >= 8
}

// The chest pays earlier pledges first, and has to cover the four lines and the new pledges with
// the rest. There are no new ones after year 56.
pub spec fn can_pass(village: Village, proposal: Plan) -> Bool {
  proposal.total() + proposal.pledged() <= max(village.chest - all_due(village), 0)
    and (village.year <= 56 or proposal.pledged() == 0)
    and has_majority(village, proposal)
}

pub type Refusal = too_late_to_pledge | too_dear(short: Int) | outvoted(yes: Int)

// Says why a proposal can't be adopted, if it can't.
pub fn refusal(village: Village, proposal: Plan) -> Refusal? {
  claim (result is none) == can_pass(village, proposal)

  // The assembly is never deadlocked.
  claim if proposal == village.standing_plan() { result is none }

  // This comes before any return, so that the proof knows that `spendable` ends.
  short = proposal.cost() - village.spendable()
  if proposal.pledged() > 0 and not village.can_pledge() { return :too_late_to_pledge }
  if short > 0 { return :too_dear(short) }
  ballots = poll(village, proposal)

  prove if proposal == village.standing_plan() {
    ballots.count(ballot => loses_nothing(ballot)) == 15
  }

  yes = count_yes(ballots)
  if yes < majority { :outvoted(yes) } else { none }
}

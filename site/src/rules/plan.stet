// A year's budget. All money is in whole dirhams.
import ./pledge { Place, Pledges, Yearly, no_pledges }

pub const fence_cost = 1500

// A line of the budget goes up and down by its step.
pub table Line | label: Str    | step: Size {
  fences       | "Fences"      | fence_cost
  fodder       | "Fodder"      | 500
  presses      | "Oil presses" | 500
  dividend     | "Dividend"    | 500
}

// How the dividend is divided.
pub table Sharing | label: Str {
  equally         | "Equally"
  by_goats        | "By goats"
  by_hands        | "By hands"
  by_need         | "By need"
}

pub data Plan {
  fences: Size = 0,
  fodder: Size = 0,
  presses: Size = 0,
  dividend: Size = 0,
  sharing: Sharing = :equally,
  pledges: Pledges? = none,  // With none, a budget is saved just as it was before there were any.
}

// What the cooperative did before the player came.
pub const founding_plan = Plan { fodder: 2000, presses: 2000, dividend: 14_000 }

// The four lines.
pub fn Plan.total(self) -> Int {
  claim result == @fences + @fodder + @presses + @dividend

  // No line is free, not even one that's added later.
  claim result == Line.all.sum(line => @amount(line))

  Int(@fences) + @fodder + @presses + @dividend
}

pub fn Plan.new_pledges(self) -> Pledges { @pledges else no_pledges }
pub fn Plan.pledge(self, place: Place) -> Yearly { @new_pledges()[place] }

// What its new pledges cost each year.
pub fn Plan.pledged(self) -> Int {
  claim result == @new_pledges().sum()
  claim if @pledges is none { result == 0 }

  @new_pledges().sum(yearly => Int(yearly))
}

// The four lines, and the first payments of its new pledges.
pub fn Plan.cost(self) -> Int { @total() + @pledged() }

pub fn Plan.with_pledges(self, pledges: Pledges) -> Plan {
  claim every i in 0..15 { result.pledge(i) == pledges[i] }
  claim result.without_pledges() == @without_pledges()

  Plan { ..self, pledges: if pledges == no_pledges { none } else { pledges } }
}

pub fn Plan.without_pledges(self) -> Plan { Plan { ..self, pledges: none } }

pub fn Plan.amount(self, line: Line) -> Size {
  match line {
    :fences => @fences
    :fodder => @fodder
    :presses => @presses
    :dividend => @dividend
  }
}

pub fn Plan.set(edit self, line: Line, amount: Size) {
  claim @amount(line) == amount and @sharing == old @sharing and @pledges == old @pledges
  claim every other: Line { other == line or @amount(other) == (old self).amount(other) }

  match line {
    :fences => @fences = amount
    :fodder => @fodder = amount
    :presses => @presses = amount
    :dividend => @dividend = amount
  }
}

// Takes a step at a time off the largest line, until the chest can pay.
pub fn Plan.within(self, chest: Size) -> Plan {
  claim is_cut_to_fit(self, result, chest)
  claim terminates
  claim never panics

  var plan = self
  while plan.total() > chest {
    invariant is_cut_from_largest_lines(self, plan)
    decreases plan.total()

    largest = Line.all.max_by(line => plan.amount(line)) else panic("a plan has four lines")
    plan.set(largest, max(Int(plan.amount(largest)) - largest.step, 0))
  }

  plan
}

pub spec fn is_cut_to_fit(whole: Plan, cut: Plan, chest: Int) -> Bool {
  cut.total() <= chest
    and is_cut_no_more_than_needed(whole, cut, chest)
    and is_cut_from_largest_lines(whole, cut)
}

// A plan that fits is left alone. In any other, the last step that was cut can't be put back.
spec fn is_cut_no_more_than_needed(whole: Plan, cut: Plan, chest: Int) -> Bool {
  cut == whole
    or (whole.total() > chest and any line: Line {
      cut.amount(line) < whole.amount(line) and cut.total() + line.step > chest
    })
}

// The sharing and the pledges stay, and no line rises. One that falls does so by whole steps or to
// nothing, and ends at most a step below any other.
spec fn is_cut_from_largest_lines(whole: Plan, cut: Plan) -> Bool {
  cut.sharing == whole.sharing and cut.pledges == whole.pledges and every line: Line {
    (was, left) = (whole.amount(line), cut.amount(line))
    left == was
      or (left < was
        and (left == 0 or (was - left) % line.step == 0)
        and every other: Line { cut.amount(other) <= left + line.step })
  }
}

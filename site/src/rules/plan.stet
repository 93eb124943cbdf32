// A year's budget. All money is in whole dirhams.

pub const fence_cost = 1500

// A line of the budget goes up and down by its step.
pub table Line | label: Str    | step: Size {
  fences       | "Fences"      | fence_cost
  fodder       | "Fodder"      | 500
  presses      | "Oil presses" | 500
  dividend     | "Dividend"    | 500
}

// How the dividend is divided.
pub table Sharing | label: Str {
  equally         | "Equally"
  by_goats        | "By goats"
  by_hands        | "By hands"
  by_need         | "By need"
}

pub data Plan {
  fences: Size = 0,
  fodder: Size = 0,
  presses: Size = 0,
  dividend: Size = 0,
  sharing: Sharing = :equally,
}

// What the cooperative did before the player came.
pub const old_ways = Plan { fodder: 2000, presses: 2000, dividend: 14_000 }

pub fn Plan.total(self) -> Int { Int(@fences) + @fodder + @presses + @dividend }

pub fn Plan.amount(self, line: Line) -> Size {
  match line {
    :fences => @fences
    :fodder => @fodder
    :presses => @presses
    :dividend => @dividend
  }
}

pub fn Plan.set(edit self, line: Line, amount: Size) {
  match line {
    :fences => @fences = amount
    :fodder => @fodder = amount
    :presses => @presses = amount
    :dividend => @dividend = amount
  }
}

// Takes a step at a time off the largest line, until the chest can pay.
pub fn Plan.within(self, chest: Size) -> Plan {
  claim result.total() <= chest
  claim if @total() <= chest { result == self }

  var plan = self
  while plan.total() > chest {
    largest = Line.all.max_by(line => plan.amount(line)) else panic("a plan has four lines")
    plan.set(largest, max(Int(plan.amount(largest)) - largest.step, 0))
  }

  plan
}

// The three hopes that the village has of its steward, and how it judges the sixty years.
import ./family { household_count }
import ./harvest { Harvest }
import ./household { Household, founding_households }
import ./village { Village }

pub table Hope | label: Str                       | target: Int     | wish: Str {
  grove        | "Bearing trees"                  | 90              | "A grove of 90 bearing trees"
  oil          | "Baskets pressed in a fair year" | 900             | "900 baskets pressed in a fair year"
  families     | "Families better off"            | household_count | "All {household_count} families better off"
}

// Oil is judged by the last budget in full, even if the chest can't pay for it again.
pub fn Hope.progress(self, village: Village) -> Int {
  claim if self == :oil { result == Harvest(village, village.last_plan, :fair).pressed }

  match self {
    :grove => village.grove.bearing()
    :oil => Harvest(village, village.last_plan, :fair).pressed
    :families => village.households.count(household => gain_in_fortune(household) > 0)
  }
}

// However little is left in the chest, no hope moves.
pub proof fn chest_does_not_sway(hope: Hope, village: Village, chest: Size) {
  claim hope.progress(Village { ..village, chest }) == hope.progress(village)
}

pub fn Hope.is_met(self, village: Village) -> Bool { @progress(village) >= @target }

pub fn gain_in_fortune(household: Household) -> Int {
  household.fortune() - founding_households()[Int(household.family)].fortune()
}

pub table Verdict | title: Str                         | story: Str {
  golden          | "Shade for the grandchildren"      | "The grove is young again, the presses run all winter, and every family has more than it had."
  uneven          | "Gold, but not for everyone"       | "The trees and the presses thrive. Some families, though, are no better off than before you came."
  green           | "A forest waiting for its presses" | "You brought the trees back. Turning more of their fruit into oil is left to the next steward."
  holding         | "The grove holds on"               | "There are still trees to climb and fruit to gather, though fewer than the village hoped."
  bare            | "The goats had the last word"      | "The old trees died, and too few seedlings lived to take their place."
}

pub fn verdict(village: Village) -> Verdict {
  if village.grove.bearing() < 45 { return :bare }
  if not Hope.grove.is_met(village) { return :holding }
  if not Hope.oil.is_met(village) { return :green }
  if Hope.families.is_met(village) { :golden } else { :uneven }
}

// What a household says about its vote. Each reason has two wordings, so that neighbors who agree
// don't all speak alike.
import ./rules/family { Worry }
import ./rules/outlook { Concern }
import ./rules/vote { Ballot }

pub fn speech(ballot: Ballot, year: Size) -> Text {
  reason = ballot.reason() else return "No change for us. {musing(ballot.household.worry(year))}"
  is_blunt = Int(ballot.household.family) % 2 == 1
  if ballot.is_yes() { praise(reason, is_blunt) } else { complaint(reason, is_blunt) }
}

// A household with nothing at stake speaks of its worry, which hints at how to win it over.
table musing(worry: Worry) -> Str {
  :herd        => "Just keep the goats fed."
  :drought     => "But what if the rain fails?"
  :wages       => "It's this year's pay I watch."
  :presses     => "Oil is the future, mind."
  :seedlings   => "Think of the seedlings, though."
  :ready_money => "We could use some cash."
  :reserve     => "Keep something in the chest."
}

table praise(reason: Concern, is_blunt: Bool) -> Str {
  :herd      | false => "Our goats would eat better, and give more milk."
  :herd      | true  => "Fatter goats? You have my hand."
  :drought   | false => "Our goats would stand a better chance in a drought."
  :drought   | true  => "When the rain fails, the herd will have more to eat."
  :wages     | false => "More fruit would reach the presses, and we'd earn more."
  :wages     | true  => "More to press this year, so more pay."
  :presses   | false => "There'd be more work at the presses in years to come."
  :presses   | true  => "More oil in future, and we have the hands for it."
  :seedlings | false => "More seedlings would live to shade our grandchildren."
  :seedlings | true  => "Save the seedlings. Our heirs will need trees."
  :dividend  | false => "Our dividend would go up, and we can use it."
  :dividend  | true  => "A bigger dividend? Gladly."
  :reserve   | false => "It leaves more in the chest for a hard year."
  :reserve   | true  => "A fuller chest helps me sleep."
  :pledges   | false => "You've pledged us money, and we'll hold you to it."
  :pledges   | true  => "Five years' money, pledged? Done."
}

// No budget can lower what's paid on pledges, so the last two rows are only for completeness.
table complaint(reason: Concern, is_blunt: Bool) -> Str {
  :herd      | false => "Our goats would go hungrier, and give less milk."
  :herd      | true  => "And what are our goats to eat?"
  :drought   | false => "A drought would hit our goats harder."
  :drought   | true  => "When the rain fails, the herd will have even less."
  :wages     | false => "Less fruit would reach the presses, and we'd earn less."
  :wages     | true  => "Less to press this year, so less pay."
  :presses   | false => "There'd be less work at the presses in years to come."
  :presses   | true  => "Less oil in future, and idle hands for us."
  :seedlings | false => "Fewer seedlings would live to shade our grandchildren."
  :seedlings | true  => "You'd feed our heirs' trees to the goats."
  :dividend  | false => "Our dividend would go down, and we count on it."
  :dividend  | true  => "Leave our dividend alone."
  :reserve   | false => "It leaves less in the chest for a hard year."
  :reserve   | true  => "You'd run the chest down, and for what?"
  :pledges   | false => "We'd be paid less than we were pledged."
  :pledges   | true  => "A pledge is a pledge."
}

// The rules, as they're explained to the player.
import widgets/dialog
import ./rules/calendar { last_year_to_pledge, pledge_term }
import ./rules/harvest { dues_per_goat, oil_margin, ration_cost, raw_price, wage_per_basket }
import ./rules/household { goat_income, starving, well_fed }
import ./rules/legacy { Hope }
import ./rules/plan { fence_cost }
import ./rules/pledge { pledge_step }
import ./rules/tree { maturity, safe_age }
import ./rules/village { cost_per_press_basket }
import ./rules/vote { majority }
import ./runs { years_in_a_run }
import ./words { dirhams }

pub view Help(on.close) {
  <dialog.Dialog class="help" aria-label="How to play" on.close={on.close()}>
    <h2 tabindex="-1" autofocus>"How to play"</h2>
    <p>
      "Each year, you propose how to spend the cooperative's chest of dirhams (dh). After sixty harvests, "
      "the village hopes for {Hope.grove.target} bearing trees, {Hope.oil.target} baskets of fruit pressed "
      "in a fair year, and every family better off than it is today."
    </p>
    <dl>
      <Topic title="Fences">
        "Closing a plot to goats costs {dirhams(fence_cost)} every year. Fences move by themselves to where "
        "there's most to protect. A seedling is safe from goats at {safe_age}, and bears at {maturity}. "
        "No money hurries that."
      </Topic>
      <Topic title="Fodder">
        "{dirhams(ration_cost)} feeds a goat for a year, and keeps it off the fruit. A fully fed goat earns "
        "its owner {dirhams(goat_income)}. Herds grow when they're {well_fed}% fed, and starve below {starving}%."
      </Topic>
      <Topic title="Oil presses">
        "{dirhams(cost_per_press_basket)} makes room for one more basket from next year on, and a tenth of "
        "the room wears out each year. A pressed basket pays {dirhams(wage_per_basket)} in wages."
      </Topic>
      <Topic title="Dividend">
        "It's paid out to the last dirham. Share it by goats to win over the herders, by hands for those "
        "who work the presses, or by need for the poorest."
      </Topic>
      <Topic title="The vote">
        "A budget needs {majority} votes. A household votes yes if its outlook is no worse than under last "
        "year's plan. So this year's sweetener is what they'll expect next year."
      </Topic>
      <Topic title="Pledges">
        "On a household's card, promise it a yearly sum for {pledge_term} years, starting now, in steps of "
        "{dirhams(pledge_step)}. It counts double if their worry is ready money, but the emptier chest may "
        "cost another's vote. “Win the vote” finds the cheapest pledges that would pass. None can be made "
        "after year {last_year_to_pledge}."
      </Topic>
      <Topic title="Keeping pledges">
        "Once adopted, a pledge can't be withdrawn. It's paid first each year, with no vote, so it wins no "
        "more hands. If the chest can't cover what's due, all of it is shared out in proportion, and the "
        "rest is due next year. Nothing is paid after the last harvest."
      </Topic>
      <Topic title="The chest">
        "It gets {dirhams(oil_margin)} for a pressed basket, {dirhams(raw_price)} for a raw one and "
        "{dirhams(dues_per_goat)} in dues for each goat. A drought halves the crop, and droughts grow more "
        "common. If the chest runs short, last year's plan is cut from its largest lines."
      </Topic>
      <Topic title="A run of years">
        "“Adopt for {years_in_a_run} years” repeats your four lines, and makes your pledges once. In a lean year "
        "it cuts the largest lines until the chest can pay, and goes on. Each year it starts again from your "
        "lines, and never spends more. If the assembly won't have them back yet, it adopts last year's plan "
        "instead. The news names the years that were cut, and those in which the assembly refused."
      </Topic>
      <Topic title="The hope for oil">
        "It's judged by the last budget that you adopted, in full, even when the chest can't pay for it "
        "again. So its figure can differ from the one under the sliders. The last year's rain, or a cut to "
        "the last budget, can change the verdict."
      </Topic>
    </dl>
    <button class="primary" on.click={on.close()}>"Back to the grove"</button>
  </dialog.Dialog>
}

view Topic(title: Str, children: view()) {
  <div><dt>{title}</dt><dd>children()</dd></div>
}

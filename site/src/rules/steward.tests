// Helpers for the tests: a single pledge, and two players for those that need a whole game.
import ./bargain { cheapest_win }
import ./family { Family }
import ./game { Game }
import ./plan { Plan, Sharing }
import ./pledge { Pledges, Yearly, no_pledges }
import ./village { Village }

pub fn only_to(family: Family, yearly: Yearly) -> Pledges {
  var pledges = no_pledges
  pledges[Int(family)] = yearly
  pledges
}

// Spends nine tenths of the chest on up to four fences, some fodder, presses and a dividend.
fn wish(now: Village, sharing: Sharing) -> Plan {
  steps = Int(now.chest) * 9 / 10 / 500
  invested = Plan {
    fences: min(steps / 9, 4) * 1500,
    fodder: steps / 4 * 500,
    presses: steps * 3 / 10 * 500,
    sharing,
  }

  Plan { ..invested, dividend: steps * 500 - invested.total() }
}

// One more fence than last year, sweetened with fodder and with all that's left in the chest.
fn compromise(now: Village, sharing: Sharing) -> Plan {
  last = now.standing_plan()
  fences = min(last.fences + 1500, wish(now, sharing).fences)
  Plan {
    fences,
    fodder: last.fodder + 1500,
    presses: last.presses + 1000,
    dividend: now.chest / 500 * 500,
    sharing,
  }.within(now.chest)
}

// The herders lose most by the fences, so they're offered the dividend first.
fn proposals(now: Village) -> List<Plan> {
  ways: List<Sharing> = [:by_goats, :equally, :by_need, :by_hands]
  ways.map(way => wish(now, way)) + ways.map(way => compromise(now, way)) + [now.standing_plan()]
}

// A sensible player.
pub fn play_well(seed: u32, years: Size) -> Game {
  var played = Game(seed)
  for _ in 0..years {
    for proposal in proposals(played.now) {
      if played.propose(proposal) { break }
    }
  }

  played
}

// A reckless player, who lurches between a large dividend and none, and buys the votes for that.
// Every seventh year, they pledge the whole chest.
pub fn play_on_pledges(seed: u32) -> Game {
  var played = Game(seed)
  for passed in 0..60 {
    now = played.now
    spree = Plan {}.with_pledges([now.spendable() / 1500 * 100; 15])
    if passed % 7 == 6 and played.propose(spree) { continue }

    dividend = if passed % 2 == 0 { 0 } else { now.chest / 500 * 500 }
    lines = Plan { fodder: 2000, presses: 2000, dividend }.within(now.spendable())
    expect played.propose(cheapest_win(now, lines) else now.standing_plan())
  }

  played
}

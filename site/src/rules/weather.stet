// The rain, and the rest of what a year leaves to chance.
import random

// Fruit and browse are percentages of a fair year's. Sprouting is the chance, in percent, that a
// seedling comes up on a bare spot.
pub table Rain | label: Str  | fruit: u8 | browse: u8 | sprouting: u8 {
  drought      | "Drought"   | 50        | 55         | 5
  dry          | "Thin rain" | 80        | 85         | 20
  fair         | "Fair rain" | 100       | 100        | 35
  good         | "Good rain" | 130       | 120        | 55
}

// Each spot in the grove has its own roll, from 0 to 99.
pub data Luck { rain: Rain, rolls: List<Int> }

// Luck depends on the seed and the year alone, so two ways of playing can be compared fairly.
pub fn luck(seed: u32, year: Size, spots: Size) -> Luck {
  var dice = random.stream(seed, year)
  rain = rain_for(dice.below(100), year)
  Luck { rain, rolls: List.filled_by(spots, _ => dice.below(100)) }
}

// The valley is drying: droughts go from one year in ten to one in four.
fn rain_for(roll: Int, year: Size) -> Rain {
  drought_chance = 10 + year / 4
  if roll < drought_chance { return :drought }
  if roll < drought_chance + 20 { return :dry }
  if roll < 75 { :fair } else { :good }
}

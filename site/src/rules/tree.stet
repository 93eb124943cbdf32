// The life of one argan tree.
import ./weather { Rain }

// From this age, a tree is too tall for goats to kill.
pub const safe_age = 5
pub const maturity = 15
pub const prime_age = 30
pub const old_age = 100

// Baskets are what a tree bears in a fair year.
pub table Stage | label: Str       | baskets: u8 {
  seedling      | "Seedlings"      | 0
  sapling       | "Saplings"       | 0
  young         | "Young"          | 12
  prime         | "In their prime" | 22
  ancient       | "Old"            | 14
}

pub data Tree { age: Size, lifespan: Size }

pub fn Tree.stage(self) -> Stage {
  if @age < safe_age { return :seedling }
  if @age < maturity { return :sapling }
  if @age < prime_age { return :young }
  if @age < old_age { :prime } else { :ancient }
}

pub fn Tree.is_mature(self) -> Bool {
  claim result == (@age >= 15)

  @age >= maturity
}

pub fn Tree.fruit(self, rain: Rain) -> Size {
  claim (result > 0) == (@age >= 15)

  Int(@stage().baskets) * rain.fruit / 100
}

// Returns what stands on a spot a year later. `danger` is the chance, in percent, that goats find
// a seedling there.
pub fn a_year_later(spot: Tree?, rain: Rain, danger: Int, roll: Int) -> Tree? {
  claim follows(spot, result)

  // Goats kill only seedlings, and only those that they can reach.
  claim if spot is some(before) and before.age < before.lifespan {
    if before.age >= 5 or danger <= roll { result is not none }
  }

  tree = spot else {
    return if roll < rain.sprouting { Tree { age: 0, lifespan: 130 } } else { none }
  }

  if tree.age >= tree.lifespan { return none }
  if tree.stage() == :seedling and roll < danger { return none }
  Tree { ..tree, age: tree.age + 1 }
}

// A tree is either a new seedling on bare ground, or exactly a year older than it was.
pub spec fn follows(before: Tree?, after: Tree?) -> Bool {
  tree = after else return true
  if before is some(earlier) { tree.age == earlier.age + 1 } else { tree.age == 0 }
}

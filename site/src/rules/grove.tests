// A grove that's bare but for trees of these ages on these spots.
fn grove_with(trees: [(Size, Size)]) -> Grove {
  var spots = List<Tree?>.filled(spot_count, none)
  for (spot, age) in trees { spots[spot] = Tree { age, lifespan: 130 } }
  Grove { spots }
}

fn rolling(roll: Int) -> Luck { Luck { rain: :fair, rolls: List.filled(spot_count, roll) } }

test "the inherited grove has 72 trees, and none is young" {
  expect inherited.spots.size == 120 and inherited.bearing() == 72 and inherited.gaps() == 48
  expect inherited.trees().all(tree => tree.age >= 45)
}

test "only mature trees add to the crop" {
  grove = grove_with([(0, 3), (1, 14), (2, 15), (10, 50), (11, 110)])
  expect grove.crop(:fair) == 12 + 22 + 14
  expect grove.outside([1]).crop(:fair) == 12
}

test "a fence goes to seedlings first, and then to the barest plot" {
  expect grove_with([(0, 50), (75, 2)]).plots_to_fence(2) == [7, 1]
  expect inherited.plots_to_fence(2) == [6, 9]
  expect inherited.plots_to_fence(99).size == 12
}

test "a fence saves the seedlings in its own plot alone" {
  before = grove_with([(9, 2), (10, 2), (20, 14), (21, 130)])
  after = before.grown([0], 90, rolling(50))
  expect after == grove_with([(9, 3), (20, 15)])
  expect turnover(before, after) == Turnover { sprouted: 0, eaten: 1, matured: 1, died: 1 }
}

test "bare ground gives nothing until its seedlings are fifteen, even if it's all fenced" {
  var grove = grove_with([])
  for _ in 0..=15 {
    expect grove.crop(:good) == 0
    grove = grove.grown(grove.plots_to_fence(12), 90, rolling(0))
  }

  expect grove.crop(:fair) == 120 * 12
}

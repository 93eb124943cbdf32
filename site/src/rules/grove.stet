// The grove is twelve plots, each with ten spots where a tree can stand.
import random
import ./tree { Stage, Tree, a_year_later, follows }
import ./weather { Luck, Rain }

pub const plot_count = 12
pub const spots_per_plot = 10
pub const spot_count = plot_count * spots_per_plot

pub data Grove { spots: List<Tree?> }

// What came and went in one year.
pub data Turnover { sprouted: Size, eaten: Size, matured: Size, died: Size }

// Every game starts from this grove, in which no seedling has outlived the goats for 45 years.
pub const inherited = plant_inherited()

fn plant_inherited() -> Grove {
  var dice = random.new(3), spots = List<Tree?>()
  for tree_count in [7, 5, 8, 6, 6, 8, 3, 7, 7, 4, 6, 5] {
    var plot = List<Tree?>()
    for place in 0..spots_per_plot {
      age = dice.between(45, 124)
      lifespan = dice.between(max(age + 1, 110), 139)
      plot.push(if place < tree_count { Tree { age, lifespan } } else { none })
    }

    dice.shuffle(edit plot)
    spots.append(plot)
  }

  Grove { spots }
}

pub fn plot_of(spot: Size) -> Size { spot / spots_per_plot }

pub fn Grove.trees(self) -> List<Tree> { @spots.filter_map(spot => spot) }
pub fn Grove.count(self, stage: Stage) -> Size { @trees().count(tree => tree.stage() == stage) }
pub fn Grove.bearing(self) -> Size { @trees().count(tree => tree.is_mature()) }

// The spots whose future the goats decide: those that are bare, or have only a seedling.
pub fn Grove.gaps(self) -> Size { @spots.count(spot => spot is none) + @count(:seedling) }

// The baskets of fruit on the branches.
pub fn Grove.crop(self, rain: Rain) -> Size {
  claim result == @spots.sum(spot => mature_fruit(spot, rain))

  @spots.sum(spot => spot?.fruit(rain) else 0)
}

pub spec fn mature_fruit(spot: Tree?, rain: Rain) -> Int {
  if spot is some(tree) and tree.age >= 15 { tree.fruit(rain) } else { 0 }
}

// The part of the grove that isn't in these plots.
pub fn Grove.outside(self, plots: [Size]) -> Grove { @part(plot => not plots.has(plot)) }

fn Grove.part(self, is_wanted: fn(Size) -> Bool) -> Grove {
  claim every rain: Rain { result.crop(rain) <= @crop(rain) }

  var spots = List<Tree?>()
  for index, spot in @spots {
    invariant every rain: Rain {
      spots.sum(kept => mature_fruit(kept, rain))
        <= @spots[..index].sum(seen => mature_fruit(seen, rain))
    }

    if is_wanted(plot_of(index)) { spots.push(spot) }
  }

  Grove { spots }
}

// Fences go where there's most to protect. A seedling counts for more the older it is, so a fence
// tends to stay until its seedlings are safe, and then moves on.
pub fn Grove.plots_to_fence(self, fences: Size) -> List<Size> {
  var ranked = List.filled_by(plot_count, plot => {
    (-@part(other => other == plot).spots.sum(need_for_fence), Size(plot))
  })

  ranked.sort()
  ranked[..min(fences, plot_count)].map(((_, plot)) => plot)
}

fn need_for_fence(spot: Tree?) -> Int {
  tree = spot else return 2
  if tree.stage() == :seedling { 2 + 2 * tree.age } else { 0 }
}

// `danger` is the chance, in percent, that goats find a seedling outside the fences.
pub fn Grove.grown(self, fenced: [Size], danger: Int, luck: Luck) -> Grove {
  claim is_a_year_older(self, result)

  var spots = List<Tree?>()
  for index, spot in @spots {
    danger_here = if fenced.has(plot_of(index)) { 0 } else { danger }
    spots.push(a_year_later(spot, luck.rain, danger_here, luck.rolls[index]))
  }

  Grove { spots }
}

pub spec fn is_a_year_older(before: Grove, after: Grove) -> Bool {
  after.spots.size == before.spots.size
    and every i in 0..before.spots.size { follows(before.spots[i], after.spots[i]) }
}

pub fn turnover(before: Grove, after: Grove) -> Turnover {
  var counts = Turnover { sprouted: 0, eaten: 0, matured: 0, died: 0 }
  for index, spot in before.spots {
    match (spot?.stage(), after.spots[index]?.stage()) {
      (none, some(_)) => counts.sprouted += 1
      (some(:seedling), none) => counts.eaten += 1
      (some(_), none) => counts.died += 1
      (some(:sapling), some(:young)) => counts.matured += 1
      else => {}
    }
  }

  counts
}

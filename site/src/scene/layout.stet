// Where things stand in the picture. The plots lie on a hillside, in three terraces of four.
import ../rules/grove { Grove, plot_of, spots_per_plot }

// One goat in the picture stands for this many.
pub const goats_per_figure = 3

const plots_per_terrace = 4
const terrace_edges = [168.0, 280.0, 408.0, 552.0]

// Where a goat can stand in a tree, from the foot of its trunk.
const branches = [(-3.0, -50.0), (17.0, -33.0), (-19.0, -29.0)]

pub data Place { x: F64, y: F64, scale: F64 }

pub fn Place.transform(self) -> Text {
  "translate({@x.to_fixed(1)} {@y.to_fixed(1)}) scale({@scale.to_fixed(2)})"
}

// `across` and `down` run from 0 to 1 over the plot. What's nearer is wider and larger.
pub fn in_plot(plot: Size, across: F64, down: F64) -> Place {
  terrace = plot / plots_per_terrace
  y = terrace_edges[terrace] + (terrace_edges[terrace + 1] - terrace_edges[terrace]) * down
  from_middle = (F64(plot % plots_per_terrace) + across) * 300.0 - 600.0
  nearness = (y - terrace_edges[0]) / (terrace_edges[3] - terrace_edges[0])
  Place {
    x: 600.0 + from_middle * (0.9 + 0.09 * nearness),
    y: y + 7.0 * (from_middle / 170.0 + nearness * 2.0).sin(),
    scale: 0.74 + 0.38 * nearness,
  }
}

// A fixed wobble from -1 to 1, so that the grove doesn't look like an orchard.
pub fn wobble(n: Int) -> F64 { (F64(n * n + 7 * n) * 12.9898).sin() }

pub fn of_spot(spot: Size) -> Place {
  (row, column) = (spot % spots_per_plot / 5, spot % 5)
  across = 0.13 + 0.165 * F64(column) + 0.08 * F64(row) + 0.02 * wobble(spot)
  in_plot(plot_of(spot), across, 0.32 + 0.46 * F64(row) + 0.07 * wobble(spot + 500))
}

// Points along the edge of a plot, clockwise from its far left corner.
pub fn boundary(plot: Size) -> List<Place> {
  far = List.filled_by(16, i => in_plot(plot, 0.03 + 0.94 * F64(i) / 16.0, 0.08))
  right = List.filled_by(7, i => in_plot(plot, 0.97, 0.08 + 0.86 * F64(i) / 7.0))
  near = List.filled_by(16, i => in_plot(plot, 0.97 - 0.94 * F64(i) / 16.0, 0.94))
  left = List.filled_by(7, i => in_plot(plot, 0.03, 0.94 - 0.86 * F64(i) / 7.0))
  far + right + near + left
}

pub fn outline(plot: Size) -> Text {
  "M{boundary(plot).map(place => "{place.x.to_fixed(0)} {place.y.to_fixed(1)}").join("L")}Z"
}

pub data Perch { key id: Int, place: Place }

// Goats make for the mature trees and the seedlings outside the fences, and the rest stand about.
pub fn perches(grove: Grove, fenced: [Size], roaming: Int) -> List<Perch> {
  var tempting = List<Perch>(), others = List<Perch>()
  for spot, tree in grove.spots {
    if fenced.has(plot_of(spot)) { continue }
    if tree?.is_mature() else false {
      for i, offset in branches { tempting.push(perch(spot, i, offset)) }
    } else if tree?.stage() == :seedling {
      tempting.push(perch(spot, 0, (-16.0, 1.0)))
    } else {
      others.push(perch(spot, 0, (-16.0, 1.0)))
    }
  }

  tempting.sort_by(choice => choice.id / 4 * 37 % 41 + choice.id % 4 * 5)
  all = tempting + others
  all[..min(roaming.ceil_div(goats_per_figure), all.size)]
}

fn perch(spot: Size, branch: Int, offset: (F64, F64)) -> Perch {
  foot = of_spot(spot)
  place = Place { ..foot, x: foot.x + offset.0 * foot.scale, y: foot.y + offset.1 * foot.scale }
  Perch { id: spot * 4 + branch, place }
}

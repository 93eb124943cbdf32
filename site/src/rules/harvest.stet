// What a plan and the rain make of one year: who eats the fruit, and what the rest of it earns.
import ./grove { plot_count }
import ./plan { Plan, fence_cost }
import ./village { Village }
import ./weather { Rain }

// A ration keeps one goat fed, and out of the trees, for a year.
pub const ration_cost = 250

// What the cooperative gets for a goat's grazing, a basket sold raw and a basket pressed.
pub const dues_per_goat = 30
pub const raw_price = 12
pub const oil_margin = 44

// This is paid to the households for each basket that's pressed, and shared by their hands.
pub const wage_per_basket = 45
const hands_in_village = 30

// The scrub on an open plot feeds this many goats, and each mature tree on it feeds one more.
const goats_on_scrub = 5

pub data Harvest {
  fenced: List<Size>,
  penned: Int,   // Goats that live on fodder.
  roaming: Int,  // The rest of the goats.
  fed: Int,      // The percentage of their needs that the goats get.
  danger: Int,   // The percentage of unfenced seedlings that the goats find.
  crop: Int,     // Baskets on the branches, each of which is then eaten, pressed or sold raw.
  eaten: Int,
  pressed: Int,
  sold_raw: Int,
  dues: Int,
}

pub fn Harvest.new(village: Village, plan: Plan, rain: Rain) -> Harvest {
  // No spending changes what grows on the branches this year.
  claim result.crop == village.grove.crop(rain)
  claim baskets_add_up(result, village.press_capacity)
  claim result.dues == village.households.sum(household => household.goats) * dues_per_goat

  fenced = village.grove.plots_to_fence(plan.fences / fence_cost)
  open_ground = village.grove.outside(fenced)
  open_plots = plot_count - fenced.size

  goats = village.goats()
  penned = min(plan.fodder / ration_cost, goats)
  browse = (open_plots * goats_on_scrub + open_ground.bearing()) * rain.browse / 100
  fed = if goats == 0 { 100 } else { min((browse + penned) * 100 / goats, 100) }

  // Fences crowd the roaming goats into what's left. Each goat on a plot takes 4% of its fruit,
  // and finds 8% of its seedlings.
  roaming = goats - penned
  eaten = open_ground.crop(rain) * min(4 * roaming / max(open_plots, 1), 80) / 100
  danger = min(8 * roaming / max(open_plots, 1), 100)

  crop = village.grove.crop(rain)
  pressed = min(crop - eaten, village.press_capacity)
  sold_raw = crop - eaten - pressed
  Harvest {
    fenced,
    penned,
    roaming,
    fed,
    danger,
    crop,
    eaten,
    pressed,
    sold_raw,
    dues: goats * dues_per_goat,
  }
}

// Each basket of the crop goes one way, and no others exist. The presses take no more than they
// have room for, and fruit is sold raw only once they're full.
pub spec fn baskets_add_up(harvest: Harvest, press_capacity: Int) -> Bool {
  harvest.eaten + harvest.pressed + harvest.sold_raw == harvest.crop
    and harvest.eaten >= 0
    and harvest.sold_raw >= 0
    and 0 <= harvest.pressed <= press_capacity
    and (harvest.sold_raw == 0 or harvest.pressed == press_capacity)
}

pub fn Harvest.gathered(self) -> Int { @pressed + @sold_raw }

// What goes into the chest.
pub fn Harvest.income(self) -> Int { @pressed * oil_margin + @sold_raw * raw_price + @dues }

pub fn wages(baskets: Int, hands: Int) -> Int {
  baskets * wage_per_basket * hands / hands_in_village
}

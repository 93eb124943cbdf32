// The trees and the goats. Each is drawn standing on the origin.
import ../rules/tree { Stage }
import ./layout { Place }

const fruit_places = [
  (-16, -33), (9, -42), (20, -30), (-5, -45), (-23, -26), (3, -31), (-9, -26), (13, -25),
]

// `fruit` is how many are drawn on it, and `variety` picks its shade and the way that it leans.
pub view Argan(stage: Stage, place: Place, fruit: Int, variety: Int) {
  <g class="tree {stage.name} shade-{variety % 3}" transform={place.transform()}>
    <g class="growth" class.mirrored={variety % 2 == 1}>
      match stage {
        :seedling => <Seedling/>
        :sapling => <Sapling/>
        :young | :prime | :ancient => <Crown/>
      }
      for i in 0..min(fruit, fruit_places.size) {
        <ellipse class="fruit" cx={fruit_places[i].0} cy={fruit_places[i].1} rx="1.7" ry="2.2"/>
      }
    </g>
  </g>
}

view Seedling() {
  <ellipse class="shadow" rx="6" ry="2"/>
  <path
    class="shoot"
    d="M0 0V-7M0 -6C-7 -5 -9 -9 -9 -12C-3 -12 0 -10 0 -6M0 -7C0 -13 4 -16 9 -16C9 -10 5 -7 0 -7"
  />
}

view Sapling() {
  <ellipse class="shadow" cx="2" rx="11" ry="3"/>
  <path class="trunk" d="M-1.5 0L-1 -15H1L1.5 0Z"/>
  <path class="leaves" d="M-7 -11C-15 -12 -13 -22 -7 -22C-7 -32 7 -32 7 -23C14 -22 14 -11 6 -11Z"/>
  <ellipse class="light-leaves" cx="-2" cy="-23" rx="5" ry="3.5"/>
}

view Crown() {
  <ellipse class="shadow" cx="5" rx="27" ry="5"/>
  <path
    class="trunk"
    d="M-7 1C-2 -4 -6 -10 -4 -14L-17 -27L-14 -28L-2 -19L-1 -32H2L3 -19L15 -28L17 -26L5 -13C2 -8 3 -3 8 1Z"
  />
  <path
    class="leaves"
    d="M-22 -21C-35 -21 -34 -36 -24 -37C-24 -47 -14 -49 -10 -47C-6 -55 9 -54 12 -47C21 -48 26 -42 24 -37C35 -35 34 -21 22 -21C16 -18 10 -21 7 -23C2 -20 -4 -21 -7 -23C-11 -19 -18 -19 -22 -21Z"
  />
  <path
    class="light-leaves"
    d="M-22 -35C-22 -44 -14 -46 -9 -44C-5 -52 7 -51 9 -45C4 -39 -3 -42 -6 -39C-10 -33 -17 -37 -22 -35ZM9 -36C13 -41 21 -39 22 -34C18 -31 12 -33 9 -36Z"
  />
  <path class="dead-wood" d="M10 -44L17 -56M14 -51L22 -52M-14 -42L-22 -51M-19 -47L-18 -55"/>
}

pub view Stump(place: Place) {
  <g class="stump" transform={place.transform()}>
    <ellipse class="shadow" cx="2" rx="10" ry="2.5"/>
    <path d="M-7 1C-3 -3 -5 -8 -4 -11L-10 -19L-8 -20L-1 -14L1 -17L4 -12C2 -7 3 -3 8 1Z"/>
  </g>
}

pub view Goat(place: Place, variety: Int) {
  <g class="goat coat-{variety % 3}" transform={place.transform()}>
    <g class.mirrored={variety % 4 == 2}>
      <path class="legs" d="M-5 -6L-5.5 0M-3 -6L-2.5 0M3 -6L2.5 0M5 -6L5.5 0M-7 -10L-9 -13"/>
      <rect class="hide" x="-7.5" y="-12" width="15" height="7.5" rx="3.5"/>
      <g class="head" style.animation-delay="{-variety * 370 % 5000}ms">
        <path class="horns" d="M7 -17Q6 -22 2 -21M11 -13V-10"/>
        <path class="hide" d="M3 -11L6 -17Q8 -19 10 -16.5L13 -14Q13 -12 9 -13L7.5 -8"/>
      </g>
    </g>
  </g>
}

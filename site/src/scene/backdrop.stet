// The sky, the Atlas, and the village along the top of the hill.
import ../rules/family { household_count }
import ./figures { Goat }
import ./layout { Place, goats_per_figure, wobble }

pub const baskets_per_jar = 100

pub view Landscape() {
  <defs>
    <linearGradient id="sky" x2="0" y2="1">
      <stop class="zenith" offset="0"/>
      <stop class="horizon" offset="1"/>
    </linearGradient>
  </defs>
  <rect width="1200" height="170" fill="url(#sky)"/>
  <circle class="sun halo" cx="700" cy="48" r="38"/>
  <circle class="sun" cx="700" cy="48" r="23"/>
  for (x, y) in [(380, 38), (840, 44), (1070, 40)] key x {
    <path
      class="cloud"
      d="M{x} {y}a12 12 0 0 1 14 -14a20 20 0 0 1 38 -3a14 14 0 0 1 24 7a9 9 0 0 1 14 10Z"
    />
  }
  <path
    class="atlas"
    d="M0 110L70 84L130 98L230 66L300 92L380 70L470 46L540 82L600 70L690 104L790 78L850 88L950 50L1020 80L1090 64L1200 98V170H0Z"
  />
  <path
    class="snow"
    d="M428 57L470 46L501 62L482 60L470 67L456 58ZM916 63L950 50L980 63L962 62L950 69L938 61Z"
  />
  <path class="foothills" d="M0 122Q140 92 320 116T660 118T960 108T1200 116V180H0Z"/>
  <path class="earth" d="M0 146Q300 130 600 144T1200 142V560H0Z"/>
}

// There's a house for each family, in two rows up the slope.
pub view Houses() {
  <path class="wall-1" d="M232 130V76H236V68H240V62H244V68H248V76H252V130Z"/>
  <path class="door" d="M240 92V85a2 2 0 0 1 4 0V92Z"/>
  for house in 0..household_count {
    (x, ground) = if house < 7 { (112 + house * 36, 134) } else { (90 + (house - 7) * 38, 152) }
    height = (22.0 + 5.0 * wobble(house)).round()
    <g transform="translate({x} {ground})">
      <path class="wall-{house % 3}" d="M0 0V-{height}h4v2h23v-2h4V0Z"/>
      <path class="door" d="M7 0V-8a3 3 0 0 1 6 0V0ZM20 -13h4v4h-4Z"/>
    </g>
  }
}

// The goats that live on fodder stand by their hay.
pub view Fold(penned: Int) {
  live figures = penned.ceil_div(goats_per_figure)

  <g class="fold">
    if penned > 0 {
      <path class="hay" d="M462 152C462 122 494 122 494 152ZM486 154C486 134 510 134 510 154Z"/>
    }
    for goat in 0..@figures {
      x = 526.0 + F64(goat) * min(17.0, 220.0 / F64(@figures))
      <Goat place={Place { x, y: 150.0 + 5.0 * wobble(goat), scale: 0.8 }} variety={goat}/>
    }
  </g>
}

pub view PressHouse(capacity: Size) {
  <g transform="translate(800 156)">
    <path class="whitewash" d="M0 0V-34h5v3H20a15 14 0 0 1 30 0H65v-3h5V0Z"/>
    <path class="blue-door" d="M27 0V-15a8 8 0 0 1 16 0V0ZM9 -21h8v8h-8ZM53 -21h8v8h-8Z"/>
    for jar in 0..min(capacity / baskets_per_jar, 20) {
      <path class="jar" d="M{82 + jar * 15} 1c-6 -7 -5 -12 0 -15l-1 -3h6l-1 3c5 3 6 8 0 15Z"/>
    }
  </g>
}

// The axes and the lines that the charts share.
import ./rules/calendar { game_length }
import ./words { number }

const left = 52.0
const width = 420.0
const bottom = 180.0
const height = 170.0

// The vertical axis, which has a gridline at each step.
pub data Scale { low: Int, high: Int, step: Int }

// Takes in zero and all these values, in a few round steps.
pub fn Scale.new(values: [Int]) -> Scale {
  (least, most) = (min(values.min() else 0, 0), max(values.max() else 0, 1))
  step = round_up((most - least).ceil_div(6))
  Scale { low: least.floor_div(step) * step, high: most.ceil_div(step) * step, step }
}

// The first of 1, 2, 5, 10, 20, 50 and so on that's at least `n`.
fn round_up(n: Int) -> Int {
  var power = 1
  loop {
    for digit in [1, 2, 5] {
      if digit * power >= n { return digit * power }
    }

    power *= 10
  }
}

pub fn Scale.fraction(self, value: Int) -> F64 { F64(value - @low) / F64(@high - @low) }
pub fn Scale.y(self, value: Int) -> F64 { bottom - height * @fraction(value) }

// Where a value falls on a horizontal axis that runs from 0 to `end`.
pub fn x_of(value: Int, end: Int) -> F64 { left + width * F64(value) / F64(end) }

// A screen reader skips what's inside a picture, so a chart whose bars have tips is a group.
pub view Axes(
  label: Str,
  scale: Scale,
  end: Int,
  unit: Str,
  has_tips: Bool = false,
  children: view(),
) {
  <svg
    class="chart"
    viewBox="0 0 484 214"
    role={if has_tips { "group" } else { "img" }}
    aria-label={label}
  >
    for i in 0..=(scale.high - scale.low) / scale.step {
      level = scale.low + i * scale.step
      <path class="gridline" class.zero={level == 0} d="M{left} {scale.y(level)}h{width}"/>
      <text class="level" x={left - 6.0} y={scale.y(level) + 4.0} text-anchor="end">
        {number(level)}
      </text>
    }
    for i in 0..=end / 10 {
      <text x={x_of(i * 10, end)} y="195" text-anchor="middle">"{i * 10}"</text>
    }
    <text x={left + width / 2.0} y="210" text-anchor="middle">{unit}</text>
    children()
  </svg>
}

// Both lists start at the founding, and have a value for each year since.
pub view Trend(title: Str, actual: [Int], unchanged: [Int]) {
  live scale = Scale(actual + unchanged)
  live latest_actual = number(actual.last() else 0)
  live latest_unchanged = number(unchanged.last() else 0)

  <figure class="trend">
    <h3>{title}</h3>
    <Axes label="{title}, year by year" scale={@scale} end={game_length} unit="Year">
      <polyline class="unchanged" points={points(unchanged, @scale)}/>
      <polyline class="actual" points={points(actual, @scale)}/>
      <circle cx={x_of(actual.size - 1, game_length)} cy={@scale.y(actual.last() else 0)} r="4"/>
    </Axes>
    <ul class="legend">
      <li class="actual">"With you: {@latest_actual}"</li>
      <li class="unchanged">"Had nothing changed: {@latest_unchanged}"</li>
    </ul>
  </figure>
}

fn points(values: [Int], scale: Scale) -> Text {
  List
    .filled_by(
      values.size,
      year => "{x_of(year, game_length).to_fixed(0)},{scale.y(values[year]).to_fixed(1)}",
    )
    .join(" ")
}

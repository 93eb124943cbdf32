// The grove's age profile, and what has become of its trees, fruit and goats.
import ./chart { Axes, Scale, Trend, x_of }
import ./news
import ./rules/calendar { game_length }
import ./rules/grove { Grove, inherited }
import ./rules/tree { Stage, Tree, maturity }
import ./rules/year { Year }
import ./session

const years_per_bar = 5
const oldest = 140

pub view GroveCharts() {
  <div class="charts">
    <AgeProfile grove={session.now.grove}/>
    <Trend
      title="Bearing trees"
      actual={session.history.map(village => Int(village.grove.bearing()))}
      unchanged={session.unchanged_history.map(village => Int(village.grove.bearing()))}
    />
    <Harvests years={session.played.years}/>
    <Trend
      title="Goats"
      actual={session.history.map(village => village.goats())}
      unchanged={session.unchanged_history.map(village => village.goats())}
    />
  </div>
}

fn count_by_age(grove: Grove) -> List<Int> {
  var counts = List.filled(oldest / years_per_bar, 0)
  for tree in grove.trees() { counts[tree.age / years_per_bar] += 1 }
  counts
}

view AgeProfile(grove: Grove) {
  live counts = count_by_age(grove)
  live inherited_counts = count_by_age(inherited)

  // The label needs room above the tallest bar.
  live scale = Scale(@counts.map(count => count * 9 / 8 + 1) + @inherited_counts + [12])
  live steps = List.filled_by(
    @inherited_counts.size,
    bar => "V{@scale.y(@inherited_counts[bar])}H{x_of(bar + 1, @inherited_counts.size)}",
  )

  <figure class="ages">
    <h3>"Trees by age"</h3>
    <Axes
      label="How many trees there are of each age"
      scale={@scale}
      end={oldest}
      unit="Age in years"
      has_tips={true}
    >
      for bar, count in @counts key bar {
        if count == 0 { continue }
        age = bar * years_per_bar
        stage = Tree { age, lifespan: oldest }.stage()
        tip = "{count.with_noun("tree", "trees")} aged {age} to {age + years_per_bar - 1}"
        <rect
          class={stage.name}
          x={x_of(age, oldest) + 1.0}
          y={@scale.y(count)}
          width="13"
          height={@scale.y(0) - @scale.y(count)}
          role="img"
          tabindex="0"
          aria-label={tip}
          data-tip={tip}
        />
      }
      <path class="inherited" d="M{x_of(0, oldest)} {@scale.y(0)}{@steps.join("")}"/>
      <path class="maturity" d="M{x_of(maturity, oldest)} {@scale.y(0)}V10"/>
      <text x={x_of(maturity, oldest) + 5.0} y="23">"First fruit at {maturity}"</text>
    </Axes>
    <ul class="legend">
      for stage in Stage.all {
        <li class={stage.name}>"{stage.label}: {grove.count(stage)}"</li>
      }
      <li class="inherited">"As you found it"</li>
    </ul>
  </figure>
}

view Harvests(years: [Year]) {
  live scale = Scale(years.map(year => year.harvest.crop) + [1500])

  <figure class="harvests">
    <h3>"Where the fruit went, in baskets"</h3>
    <Axes
      label="Each year's baskets, pressed, sold raw or eaten"
      scale={@scale}
      end={game_length}
      unit="Year"
      has_tips={true}
    >
      for i, year in years key i {
        harvest = year.harvest
        tip = "Year {i + 1}. {news.of_harvest(year)}"
        <g role="img" tabindex="0" aria-label={tip} data-tip={tip}>
          <Layer class="pressed" column={i} scale={@scale} from={0} to={harvest.pressed}/>
          <Layer
            class="raw"
            column={i}
            scale={@scale}
            from={harvest.pressed}
            to={harvest.gathered()}
          />
          <Layer
            class="eaten"
            column={i}
            scale={@scale}
            from={harvest.gathered()}
            to={harvest.crop}
          />
        </g>
      }
      if years.is_empty() {
        <text x="262" y="100" text-anchor="middle">
          "Adopt a budget to bring in the first harvest."
        </text>
      }
    </Axes>
    <ul class="legend">
      <li class="pressed">"Pressed for oil"</li>
      <li class="raw">"Sold raw"</li>
      <li class="eaten">"Eaten by goats"</li>
    </ul>
  </figure>
}

view Layer(column: Int, scale: Scale, from: Int, to: Int, ...rect) {
  <rect
    x={x_of(column, game_length) + 0.5}
    y={scale.y(to)}
    width="6"
    height={scale.y(from) - scale.y(to)}
    ...
  />
}

// The picture of the grove. Every tree in it is a tree in the game.
import ../rules/grove { Grove, inherited, plot_count }
import ../rules/harvest { Harvest }
import ../rules/village { Village }
import ../rules/weather { Rain }
import ./backdrop { Fold, Houses, Landscape, PressHouse }
import ./figures { Argan, Goat, Stump }
import ./layout

const baskets_per_fruit = 4

// The fences and the goats are where they stand for this harvest, whether it's past or planned.
pub view Scene(village: Village, harvest: Harvest, rain: Rain) {
  live perches = layout.perches(village.grove, harvest.fenced, harvest.roaming)

  <svg
    class="scene rain-{rain.name}"
    viewBox="0 0 1200 560"
    role="img"
    aria-label="The grove, with {village.grove.bearing()} bearing trees, and fences round {harvest.fenced.size} of its {plot_count} plots"
  >
    <Landscape/>
    <Houses/>
    <Fold penned={harvest.penned}/>
    <PressHouse capacity={village.press_capacity}/>
    for plot in 0..plot_count {
      <path class="plot" class.rested={harvest.fenced.has(Size(plot))} d={layout.outline(plot)}/>
    }
    for plot in harvest.fenced.sorted() { <Fence plot={plot}/> }
    <Trees grove={village.grove} rain={rain}/>
    <g class="roaming">
      for perch in @perches { <Goat place={perch.place} variety={perch.id}/> }
    </g>
  </svg>
}

view Fence(plot: Size) {
  live posts = layout.boundary(plot).map(post => "M{post.x.to_fixed(0)} {post.y.to_fixed(0)}v-12")

  <g class="fence" data-plot={plot}>
    <path class="rail" d={layout.outline(plot)} transform="translate(0 -4)"/>
    <path class="rail" d={layout.outline(plot)} transform="translate(0 -9)"/>
    <path class="posts" d={@posts.join("")}/>
  </g>
}

// A stump marks where one of the inherited trees stood, until something grows there.
view Trees(grove: Grove, rain: Rain) {
  for spot, found in grove.spots key spot {
    if found is some(tree) {
      <Argan
        stage={tree.stage()}
        place={layout.of_spot(spot)}
        fruit={tree.fruit(rain) / baskets_per_fruit}
        variety={spot}
      />
    } else if inherited.spots[spot] is not none {
      <Stump place={layout.of_spot(spot)}/>
    }
  }
}

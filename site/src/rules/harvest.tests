import ./grove { Grove }
import ./tree { Tree }

// Each plot has five trees in their prime, so a fair crop is 1,320 baskets. There are 150 goats.
fn even_village() -> Village {
  spots = List<Tree?>.filled_by(120, spot => if spot % 2 == 0 {
    Tree { age: 50, lifespan: 130 }
  } else {
    none
  })

  Village { ..village.founding(), grove: Grove { spots } }
}

test "left alone, the goats go a little hungry and take half the fruit" {
  harvest = Harvest(even_village(), Plan {}, :fair)
  expect (harvest.fed, harvest.danger) == (80, 100)
  expect (harvest.crop, harvest.eaten, harvest.pressed, harvest.sold_raw) == (1320, 660, 200, 460)
  expect harvest.income() == 8800 + 5520 + 4500
}

test "fodder feeds the goats and spares the fruit" {
  harvest = Harvest(even_village(), Plan { fodder: 7500 }, :fair)
  expect (harvest.penned, harvest.fed, harvest.danger, harvest.eaten) == (30, 100, 80, 528)
}

test "fences crowd the goats into the open plots" {
  harvest = Harvest(even_village(), Plan { fences: 3000 }, :fair)
  expect (harvest.fenced.size, harvest.fed, harvest.danger, harvest.eaten) == (2, 66, 100, 660)
}

test "with every plot fenced, the goats have only their fodder" {
  harvest = Harvest(even_village(), Plan { fences: 18_000, fodder: 7500 }, :good)
  expect (harvest.fed, harvest.eaten) == (20, 0)
}

test "a drought halves the crop and starves the goats" {
  harvest = Harvest(even_village(), Plan {}, :drought)
  expect (harvest.crop, harvest.fed) == (660, 44)
}

test "presses that are bought this year press nothing until the next" {
  plan = Plan { presses: 10_000 }
  expect Harvest(even_village(), plan, :fair).pressed == 200
  expect even_village().capacity_after(plan) == 280
}

test "idle presses make no oil from fruit that wasn't gathered, or never grew" {
  roomy = Village { ..even_village(), press_capacity: 5000 }
  harvest = Harvest(roomy, Plan {}, :fair)
  expect (harvest.pressed, harvest.sold_raw) == (660, 0)

  saplings = Grove { spots: List<Tree?>.filled(120, Tree { age: 14, lifespan: 130 }) }
  lavish = Plan { fences: 18_000, fodder: 50_000, presses: 50_000 }
  expect Harvest(Village { ..roomy, grove: saplings }, lavish, :good).income() == 150 * 30
}

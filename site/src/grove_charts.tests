import test_tabs { BrowserTab, css, open_tab, role, wait }
import ./pages { open_save, save_of, text_of }
import ./rules/game
import ./rules/steward { play_well }

with test_tabs

// Reads a bar against an axis that's 170 units high.
fn reading(tab: BrowserTab, selector: Str, top: F64) -> F64? {
  height = try (try tab.attribute(css(selector), "height")).to_float()
  (height / 170.0 * top).round()
}

test "the inherited grove has no young trees" {
  tab = open_tab("/")
  tab.click("Grove")
  expect text_of(tab, ".ages .legend li")
    == "Seedlings: 0 | Saplings: 0 | Young: 0 | In their prime: 47 | Old: 25 | As you found it"
  expect reading(tab, `[data-tip="1 tree aged 45 to 49"]`, 12.0) == 1.0
  expect reading(tab, `.ancient[data-tip="6 trees aged 120 to 124"]`, 12.0) == 6.0
  expect tab.is_visible("Adopt a budget to bring in the first harvest.")
}

test "the first year's bar and lines are drawn from its harvest" {
  tab = open_tab("/")
  tab.click("Grove")
  tab.type("Fodder", "4500")
  tab.click("Adopt for a year")

  // Eleven roaming goats to a plot eat 44% of 1,384 baskets.
  expect text_of(tab, ".harvests .level") == "0 | 500 | 1,000 | 1,500"
  expect reading(tab, "rect.pressed", 1500.0) == 200.0
  expect reading(tab, "rect.raw", 1500.0) == 576.0
  expect reading(tab, "rect.eaten", 1500.0) == 608.0

  // Well fed, each of the 13 herds gains a goat, and another for every twelve.
  expect tab.texts(css(".trend .legend li"))[2..] == ["With you: 169", "Had nothing changed: 150"]
  expect tab.attribute(css(".trend:last-child polyline.actual"), "points") == "52,52.5 59,36.3"
  expect tab.attribute(css(".trend:last-child polyline.unchanged"), "points") == "52,52.5 59,52.5"
}

test "forty years on, the charts agree with the trees in the picture" {
  tab = open_save(save_of(play_well(3, 40)))
  tab.click("Grove")
  counts = Stage.all.map(stage => tab.count(css(".scene .tree.{stage.name}")))
  for i, stage in Stage.all {
    expect counts[i] > 0 and text_of(tab, ".legend .{stage.name}") == "{stage.label}: {counts[i]}"
  }

  expect tab.texts(css(".trend .legend li"))[0] == "With you: {counts[2..].sum()}"
  expect tab.count(css(".seedling .fruit, .sapling .fruit")) == 0
  expect tab.count(css(".young .fruit")) >= counts[2]
}

test "the age bars and the dashed line move on with the years" {
  played = play_well(3, 40)
  tab = open_save(save_of(played))
  tab.click("Grove")
  seedlings = tab.count(css(".scene .seedling"))
  expect tab.attribute(css("rect.seedling"), "data-tip") == "{seedlings} trees aged 0 to 4"

  // The youngest of the inherited trees was 48.
  expect tab.count(css(`[data-tip="1 tree aged 85 to 89"]`)) == 1

  neglected = game.unchanged_game(3).history()[40].grove.bearing()
  expect neglected < played.now.grove.bearing()
  expect tab.texts(css(".trend .legend li"))[1] == "Had nothing changed: {neglected}"
}

test "a past year's baskets can be read with the keyboard" {
  tab = open_save(save_of(play_well(3, 2)))
  tab.click("Grove")
  expect List.filled(40, "tab").any(key => {
    tab.press(key)
    wait(1s)
    tab.texts(role(:tooltip)).any(tip => tip.starts_with("Year 1. Of 1,384 baskets"))
  })
}

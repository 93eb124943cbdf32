test "there's a figure for every three goats, and none is inside a fence" {
  found = perches(grove.inherited, [0, 5, 6], 142)
  expect found.size == 48
  expect found.all(perch => not [0, 5, 6].has(plot_of(perch.id / 4)))
}

test "every spot is inside its own plot's fence" {
  for spot in 0..120 {
    (place, edge) = (of_spot(spot), boundary(plot_of(spot)))
    expect edge.any(post => post.x < place.x and post.y < place.y)
    expect edge.any(post => post.x > place.x and post.y > place.y)
  }
}

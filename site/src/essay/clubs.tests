fn spots(preset: Preset) -> List<Point> { of(preset).voters().map(it => it.at) }

test "the two camps have 23 voters in the west and 22 in the east" {
  expect spots(:two_camps).count(it => it.x < 35) == 23
  expect spots(:two_camps).count(it => it.x > 65) == 22
}

test "the crowd is within 30 paces of the middle, and thickest there" {
  within = [10, 20, 30].map(
    paces => spots(:one_crowd).count(it => it.squared_distance(Point(50, 40)) <= paces * paces)
  )
  expect within[2] == 45

  // The three bands' areas are as 1 to 3 to 5.
  expect within[0] * 15 > (within[1] - within[0]) * 5 > (within[2] - within[1]) * 3
}

test "no two dots overlap" (preset: Preset) {
  // A dot is 3.6 paces across.
  places = spots(preset)
  for i, one in places {
    expect places[..i].all(other => one.squared_distance(other) >= 4 * 4)
  }
}

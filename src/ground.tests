fn valley() -> Ground {
  Ground {
    points: [
      Point { station: -10, elevation: 4 },
      Point { station: 30, elevation: -6 },
      Point { station: 31, elevation: 0.125 },
    ],
  }
}

test "the ground runs straight between its points" {
  expect valley().elevation_at(-10) == 4.0
  expect valley().elevation_at(0) == 1.5
  expect valley().elevation_at(30) == -6.0
  expect valley().elevation_at(31) == 0.125
}

test "the ground is known from its first point to its last" {
  expect valley().covers(each(-10, 0, 31))
  expect not valley().covers(each(-10.001, 31.001))
}

test "the next station is strictly after" {
  expect valley().next_station(-10) == 30
  expect valley().next_station(30.5) == 31
  expect valley().next_station(31) is none
}

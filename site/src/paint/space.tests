test "pointing at a patch finds it, however the jar is turned" (spot: Spot, degrees: i16) {
  level = Level { y: -90.0, turn: F64(degrees) }
  expect level.spot_at(level.project(place_of(spot))) == spot
}

test "a quarter turn takes the patch by the window to the right" {
  point = Level { y: 0.0, turn: 90.0 }.project(place_of(37))
  expect (point - Point { x: 176.0, y: 0.0 }).length() < 0.001
}

expect Level { y: -90.0, turn: 0.0 }.spot_at(Point { x: 0.0, y: -300.0 }) is none

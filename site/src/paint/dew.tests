test "a drip runs where beads fell, and not where they only dried a little" {
  var world = World {}
  world.beads.fill(160)
  var dew = Dew(world)
  world.beads[6] = 82
  world.beads[12] = 150
  dew.follow(world, 0.1)
  expect dew.drips.map(drip => drip.bearing) == [90.0]
  dew.follow(world, 2.0)
  expect dew.drips.is_empty()
}

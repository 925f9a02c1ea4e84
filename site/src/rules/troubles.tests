import ./helpers { jar_after }
import ./recipes { Recipe }

expect troubles_of(jar_after(0)) == []
expect troubles_of(jar_after(0, recipe: :empty)) == [:no_plants, :no_animals, :parched]
expect troubles_of(jar_after(0, recipe: :bog)) == [:waterlogged]

test "a dark jar is warned about before its air goes stale" {
  expect troubles_of(jar_after(0, sill: :north, shade: :linen)) == [:gloomy]
  expect troubles_of(jar_after(15 * 24, sill: :north, shade: :linen)) == [:stale_air, :gloomy]
}

test "shade cures scorching, as the advice says" {
  var jar = jar_after(90 * 24, sill: :south)
  while not troubles_of(jar).has(:overheated) { jar.pass_hour() }
  jar.shade(:linen)
  expect not troubles_of(jar).has(:overheated)
}

test "turning cures a dry side, as the advice says" {
  var jar = jar_after(30 * 24)
  expect troubles_of(jar) == [:lopsided]
  jar.turn(12)
  for _ in 0..5 * 24 { jar.pass_hour() }
  expect troubles_of(jar) == []
}

test "the ninth snail is too many" {
  var jar = Jar(Recipe.woodland.world(), 1)
  for _ in 0..6 { jar.tend(:add(:snail, none)) }
  expect troubles_of(jar) == []
  jar.tend(:add(:snail, none))
  expect troubles_of(jar) == [:overgrazed]
}

test "mold is spreading once it harms three patches" {
  var world = Recipe.woodland.world()
  for spot, mold in [61, 61, 60] { world.patches[spot].mold = mold }
  expect troubles_of(Jar(world, 1)) == []
  world.patches[2].mold = 61
  expect troubles_of(Jar(world, 1)) == [:moldy]
}

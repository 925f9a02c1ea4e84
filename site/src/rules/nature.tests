// These keep the game worth playing: a good jar lasts, and each mistake has its price.
import ./climate { Setting }
import ./layout { neighbors }
import ./recipes { Recipe }

fn after_days(take world: World, setting: Setting, days: Int, seed: u32 = 1) -> World {
  for hour in 0..days * 24 {
    var dice = Dice(seed, hour)
    pass_hour(edit world, Climate(setting, hour, seed), edit dice)
  }

  world
}

test "the woodland spreads and keeps all four kinds for half a year" {
  world = after_days(Recipe.woodland.world(), Setting {}, 180, seed: each(1, 2, 3))
  expect world.patches.count(patch => patch.moss > 0) >= 40
  expect world.patches.count(patch => patch.fern > 0) >= 3
  expect world.population(:springtail) > 30 and world.population(:snail) >= 2
}

test "in deep shade the air goes stale, and the animals die" {
  world = after_days(Recipe.woodland.world(), Setting { sill: :north, shade: :linen }, 90)
  expect world.air.oxygen < 7000 and world.animals.is_empty()
}

test "lace saves the snails from a summer on the south sill" {
  bare = after_days(Recipe.woodland.world(), Setting { sill: :south }, 150)
  shaded = after_days(Recipe.woodland.world(), Setting { sill: :south, shade: :lace }, 150)
  expect bare.population(:snail) == 0 and shaded.population(:snail) >= 2
}

test "springtails keep the mold down" {
  var unswept = Recipe.woodland.world()
  unswept.animals.retain(animal => animal.species != :springtail)
  expect after_days(unswept, Setting {}, 120).patches.sum(patch => Int(patch.mold)) > 500
  expect after_days(Recipe.woodland.world(), Setting {}, 120).patches.sum(patch => Int(patch.mold))
    < 50
}

test "hour by hour, animals get about but never skip a patch" {
  var world = Recipe.woodland.world(), steps = 0
  for hour in 0..10 * 24 {
    before = copy world.animals
    var dice = Dice(1, hour)
    pass_hour(edit world, Climate(Setting {}, hour, 1), edit dice)
    for earlier in before {
      animal = world.animals.first_where(it => it.id == earlier.id) else continue
      if animal.spot == earlier.spot { continue }
      expect neighbors(earlier.spot).has(animal.spot)
      steps += 1
    }
  }

  expect steps > 100
}

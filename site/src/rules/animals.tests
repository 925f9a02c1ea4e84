import ./helpers { ground_of }
import ./world { room_air }

fn home_of(species: Species, patch: Patch) -> World {
  var world = ground_of(patch)
  world.welcome(species, 0, species.habits.grown)
  world
}

fn after_days(take world: World, days: Int, warmth: Int = 200) -> World {
  var dice = Dice(1, 0)
  for _ in 0..days * 24 { live_animals(edit world, warmth, edit dice) }
  world
}

test "a springtail turns mold into soil, leaves the moss, and breathes out carbon dioxide" {
  world = after_days(home_of(:springtail, Patch { water: 700, mold: 200, moss: 300 }), 10)
  patch = world.patches[0]
  expect patch.mold < 200 and patch.humus > 0 and patch.moss == 300
  expect world.air.carbon_dioxide > room_air.carbon_dioxide and world.air.oxygen < room_air.oxygen
}

test "a snail spares the moss while there are leaves enough" {
  leafy = Patch { water: 700, litter: 600, moss: 300 }
  expect after_days(home_of(:snail, leafy), 5).patches[0].moss == 300
  expect after_days(home_of(:snail, Patch { ..leafy, litter: 0 }), 5).patches[0].moss < 300
}

test "well-fed springtails multiply, up to the room that there is" {
  world = after_days(home_of(:springtail, Patch { water: 700, litter: 90_000 }), 68)
  expect world.population(:springtail) == 120
  expect Set.of(world.animals.map(animal => animal.id)).size == 120
}

test "an animal dies without water, food or air, or in great heat" (species: Species) {
  good = Patch { water: 700, litter: 90_000 }
  var stifling = home_of(species, good)
  stifling.air.oxygen = 5000
  expect after_days(home_of(species, good), 60).population(species) > 0
  expect after_days(home_of(species, Patch { ..good, water: 300 }), 9).animals.is_empty()
  expect after_days(home_of(species, Patch { ..good, litter: 0 }), 60).animals.is_empty()
  expect after_days(home_of(species, good), 60, warmth: 400).animals.is_empty()
  expect after_days(stifling, 60).animals.is_empty()
}

test "a dead snail's carbon is left where it fell" {
  expect after_days(home_of(:snail, Patch {}), 9).patches[0].litter > 150
}

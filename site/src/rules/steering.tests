import ./helpers { ground_of }

const hungry = Animal { id: 0, species: :springtail, spot: 0, body: 10 }
const thirsty = Animal { ..hungry, thirst: 20 }
const content = Animal { ..hungry, body: 20 }

// Patch 2 has the food, and patch 5 has the water.
fn divided_ground() -> World {
  var world = ground_of(Patch { water: 200 })
  world.patches[2].litter = 50
  world.patches[5].water = 700
  world
}

test "hunger leads to food, but thirst comes first" {
  whim = each(0..7)
  expect next_spot(hungry, divided_ground(), whim) == 2
  expect next_spot(thirsty, divided_ground(), whim) == 5
  expect next_spot(content, divided_ground(), whim) == 5
}

test "a feast that's two patches away goes unnoticed" {
  var world = divided_ground()
  world.patches[15] = Patch { water: 900, litter: 900 }
  expect next_spot(hungry, world, each(0..7)) == 2
}

test "snails go for moss, and springtails don't" {
  var world = divided_ground()
  world.patches[4].moss = 300
  expect next_spot(hungry, world, 0) == 2
  expect next_spot(Animal { ..hungry, species: :snail }, world, 0) == 4
}

test "a content animal on good ground wanders every way" {
  world = ground_of(Patch { water: 700 })
  expect List.filled_by(7, whim => next_spot(content, world, whim)) == [1, 2, 3, 4, 5, 6, 0]
}

test "a thirsty animal follows the damp across the jar, a step at a time" {
  var world = ground_of(Patch {}), dice = Dice(1, 0)
  for step, spot in [49, 28, 13, 4, 0, 1, 7, 19, 37] { world.patches[spot].water = 50 * (step + 1) }
  world.animals.push(Animal { ..thirsty, spot: 49 })
  for _ in 0..7 { move_animals(edit world, edit dice) }
  expect world.animals[0].spot != 37
  for _ in 0..60 { move_animals(edit world, edit dice) }
  expect world.animals[0].spot == 37
}

test "a springtail walks in two hours out of five, and a snail in one out of seven" {
  (species, expected) = each((Species.springtail, 2000), (Species.snail, 700))
  var world = divided_ground(), dice = Dice(1, 0)
  for _ in 0..5000 { world.welcome(species, 0, 10) }
  move_animals(edit world, edit dice)
  expect (world.animals.count(animal => animal.spot == 2) - expected).abs() < 100
}

test "no far patch changes who walks, or where to" (far: Patch, seed: u32) {
  var plain = divided_ground()
  for species in Species.all {
    for _ in 0..10 { plain.welcome(species, 0, 10) }
  }

  var changed = copy plain
  for spot in 7..changed.patches.size { changed.patches[spot] = far }
  for turn in 0..20 { expect moves_alike(plain, changed, turn, Dice(seed, 0)) }
}

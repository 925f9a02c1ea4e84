import ./helpers { ground_of }
import ./world { room_air }

fn home_of(species: Species, patch: Patch) -> World {
  var world = ground_of(patch)
  world.welcome(species, 0, species.habits.grown)
  world
}

fn after_days(take world: World, days: Int, warmth: Int = 200) -> World {
  var dice = Dice(1, 0)
  for _ in 0..days * 24 { live_animals(edit world, warmth, edit dice) }
  world
}

test "a springtail turns mold into soil, leaves the moss, and breathes out carbon dioxide" {
  world = after_days(home_of(:springtail, Patch { water: 700, mold: 200, moss: 300 }), 10)
  patch = world.patches[0]
  expect patch.mold < 200 and patch.humus > 0 and patch.moss == 300
  expect world.air.carbon_dioxide > room_air.carbon_dioxide and world.air.oxygen < room_air.oxygen
}

test "a snail spares the moss while there are leaves enough" {
  leafy = Patch { water: 700, litter: 600, moss: 300 }
  expect after_days(home_of(:snail, leafy), 5).patches[0].moss == 300
  expect after_days(home_of(:snail, Patch { ..leafy, litter: 0 }), 5).patches[0].moss < 300
}

test "well-fed springtails multiply, up to the room that there is" {
  world = after_days(home_of(:springtail, Patch { water: 700, litter: 90_000 }), 68)
  expect world.population(:springtail) == 120
  expect Set.of(world.animals.map(animal => animal.id)).size == 120
}

test "an animal dies without water, food or air, or in great heat" (species: Species) {
  good = Patch { water: 700, litter: 90_000 }
  var stifling = home_of(species, good)
  stifling.air.oxygen = 5000
  expect after_days(home_of(species, good), 60).population(species) > 0
  expect after_days(home_of(species, Patch { ..good, water: 300 }), 9).animals.is_empty()
  expect after_days(home_of(species, Patch { ..good, litter: 0 }), 60).animals.is_empty()
  expect after_days(home_of(species, good), 60, warmth: 400).animals.is_empty()
  expect after_days(stifling, 60).animals.is_empty()
}

test "a dead snail's carbon is left where it fell" {
  expect after_days(home_of(:snail, Patch {}), 9).patches[0].litter > 150
}

fn first_death(take world: World, warmth: Int) -> Death? {
  var dice = Dice(1, 0)
  for _ in 0..20_000 {
    var trial = copy world
    if live_animals(edit trial, warmth, edit dice).deaths.first() is some(death) { return death }
  }

  none
}

test "an animal dies of the first peril that could kill it" (species: Species) {
  // Each case has one peril fewer than the last, and all that come after it.
  (spared, expected) = each(
    (0, some(Peril.hunger)),
    (1, some(Peril.thirst)),
    (2, some(Peril.heat)),
    (3, some(Peril.stale_air)),
    (4, some(Peril.old_age)),
    (5, none),
  )
  var world = home_of(species, Patch {})
  habits = species.habits
  if spared < 1 { world.animals[0].body = habits.starved }
  if spared < 2 { world.animals[0].thirst = habits.deadly_thirst - 1 }
  if spared < 4 { world.air.oxygen = habits.least_oxygen - 1 }
  if spared < 5 { world.animals[0].age = habits.lifespan }
  expect first_death(world, if spared < 3 { 391 } else { 390 })
    == expected.map(peril => Death { species, peril })
}

test "each birth and death is reported in its hour" {
  var world = home_of(:springtail, Patch { water: 700, litter: 90_000 }), dice = Dice(1, 0)
  world.welcome(:snail, 0, 260)
  var births = 0, deaths = 0
  for _ in 0..90 * 24 {
    before = copy world
    turnover = live_animals(edit world, 200, edit dice)
    born = world.animals.filter(animal => animal.id >= before.next_id)
    gone = before.animals.filter(animal => not world.animals.any(it => it.id == animal.id))
    expect turnover.births == born.map(animal => animal.species)
    expect turnover.deaths.map(death => death.species) == gone.reversed().map(it => it.species)
    births += born.size
    deaths += gone.size
  }

  expect births > 100 and deaths > 5
}

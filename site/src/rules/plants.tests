import ./climate { Setting }
import ./helpers { ground_of }
import ./layout { spots }
import ./world { room_air }

const noon = Climate(Setting {}, 12, 0)
const midnight = Climate(Setting {}, 0, 0)

fn after_hours(take world: World, climate: Climate, hours: Int) -> World {
  var dice = Dice(1, 0)
  for _ in 0..hours { grow_plants(edit world, climate, edit dice) }
  world
}

test "plants make oxygen by day, and use it by night" {
  garden = ground_of(Patch { water: 700, moss: 200 })
  day = after_hours(garden, noon, 6)
  expect day.air.oxygen > room_air.oxygen and day.patches[0].moss > 200
  night = after_hours(garden, midnight, 48)
  expect night.air.oxygen < room_air.oxygen and night.patches[0].moss < 200
}

test "nothing grows once the carbon dioxide has gone" {
  var garden = ground_of(Patch { water: 700, moss: 200 })
  garden.air.carbon_dioxide = 0
  expect after_hours(garden, noon, 24).patches.sum(patch => Int(patch.moss)) < 61 * 200
}

test "a fern stands drier ground than moss, and moss stands wetter" {
  dry = after_hours(ground_of(Patch { water: 330, moss: 200, fern: 500 }), noon, 24).patches[0]
  expect dry.moss < 200 and dry.fern > 500
  flooded =
    after_hours(ground_of(Patch { water: 1200, moss: 200, fern: 500 }), midnight, 48).patches[0]
  expect flooded.moss > 180 and flooded.fern < 400
}

test "scorched plants end up as fallen leaves" {
  cooked =
    after_hours(ground_of(Patch { water: 700, fern: 500 }), Climate { ..noon, room: 450 }, 100)
  expect cooked.patches.all(patch => patch.fern == 0 and patch.litter > 450)
}

test "moss creeps only onto damp ground" {
  var world = ground_of(Patch { water: 200 })
  world.patches[0] = Patch { water: 700, moss: 400 }
  world.patches[1].water = 700
  later = after_hours(world, noon, 4000)
  expect later.patches[1].moss > 0 and later.patches.count(patch => patch.moss > 0) == 2
}

test "thick mold kills the moss in its patch, and thin mold doesn't" {
  mossy = Patch { water: 700, moss: 200, mold: 60 }
  expect after_hours(ground_of(mossy), noon, 200).patches[0].moss >= 200
  expect after_hours(ground_of(Patch { ..mossy, mold: 900 }), noon, 200).patches[0].moss == 0
}

test "a grown fern's spores take root, but never beside another fern" {
  var world = ground_of(Patch { water: 700 })
  world.air.carbon_dioxide = 900_000
  world.patches[0].fern = 2000
  later = after_hours(world, noon, 12_000)
  ferny = spots.filter(spot => later.patches[spot].fern > 0)
  expect ferny.size > 5
  expect ferny.all(spot => not neighbors(spot).any(other => ferny.has(other)))
}

import ./climate { Setting }
import ./helpers { ground_of }
import ./layout { spots }
import ./world { room_air }

const noon = Climate(Setting {}, 12, 0)
const midnight = Climate(Setting {}, 0, 0)

fn after_hours(take world: World, climate: Climate, hours: Int) -> World {
  var dice = Dice(1, 0)
  for _ in 0..hours { grow_plants(edit world, climate, edit dice) }
  world
}

test "plants make oxygen by day, and use it by night" {
  garden = ground_of(Patch { water: 700, moss: 200 })
  day = after_hours(garden, noon, 6)
  expect day.air.oxygen > room_air.oxygen and day.patches[0].moss > 200
  night = after_hours(garden, midnight, 48)
  expect night.air.oxygen < room_air.oxygen and night.patches[0].moss < 200
}

test "nothing grows once the carbon dioxide has gone" {
  var garden = ground_of(Patch { water: 700, moss: 200 })
  garden.air.carbon_dioxide = 0
  expect after_hours(garden, noon, 24).patches.sum(patch => Int(patch.moss)) < 61 * 200
}

test "a fern stands drier ground than moss, and moss stands wetter" {
  dry = after_hours(ground_of(Patch { water: 330, moss: 200, fern: 500 }), noon, 24).patches[0]
  expect dry.moss < 200 and dry.fern > 500
  flooded =
    after_hours(ground_of(Patch { water: 1200, moss: 200, fern: 500 }), midnight, 48).patches[0]
  expect flooded.moss > 180 and flooded.fern < 400
}

test "scorched plants end up as fallen leaves" {
  cooked =
    after_hours(ground_of(Patch { water: 700, fern: 500 }), Climate { ..noon, room: 450 }, 100)
  expect cooked.patches.all(patch => patch.fern == 0 and patch.litter > 450)
}

test "moss creeps only onto damp ground" {
  var world = ground_of(Patch { water: 200 })
  world.patches[0] = Patch { water: 700, moss: 400 }
  world.patches[1].water = 700
  later = after_hours(world, noon, 4000)
  expect later.patches[1].moss > 0 and later.patches.count(patch => patch.moss > 0) == 2
}

test "thick mold kills the moss in its patch, and thin mold doesn't" {
  mossy = Patch { water: 700, moss: 200, mold: 60 }
  expect after_hours(ground_of(mossy), noon, 200).patches[0].moss >= 200
  expect after_hours(ground_of(Patch { ..mossy, mold: 900 }), noon, 200).patches[0].moss == 0
}

test "a grown fern's spores take root, but never beside another fern" {
  var world = ground_of(Patch { water: 700 })
  world.air.carbon_dioxide = 900_000
  world.patches[0].fern = 2000
  later = after_hours(world, noon, 12_000)
  ferny = spots.filter(spot => later.patches[spot].fern > 0)
  expect ferny.size > 5
  expect ferny.all(spot => not neighbors(spot).any(other => ferny.has(other)))
}

// What a scrap of a plant dies of, in the middle of the jar and in the dark.
fn hardships_of(
  plant: Plant,
  water: Units,
  warmth: Int,
  mold: Units,
  snail: Spot?,
) -> List<Hardship> {
  var world = ground_of(Patch { water, mold }), dice = Dice(1, 0)
  if plant == :moss { world.patches[0].moss = 10 } else { world.patches[0].fern = 10 }
  world.welcome(:springtail, 0, 20)
  if snail is some(spot) { world.welcome(:snail, spot, 260) }
  [withering] = grow_plants(edit world, Climate { ..midnight, room: warmth }, edit dice)
    else panic("just one plant should have died")
  expect withering.plant == plant
  withering.hardships
}

test hardships_of {
  :moss, 450, 350, 60, none => []
  :moss, 1250, 350, 60, 1   => []
  :moss, 449, 200, 0, none  => [:dry_soil]
  :moss, 1260, 200, 0, none => [:flooding]
  :fern, 280, 200, 0, none  => []
  :fern, 960, 200, 0, none  => []
  :fern, 279, 200, 0, none  => [:dry_soil]
  :fern, 970, 200, 0, none  => [:flooding]
  :fern, 700, 351, 0, none  => [:scorching]
  :moss, 700, 200, 61, none => [:mold]
  :moss, 700, 200, 0, 0     => [:snails]
  :moss, 0, 400, 99, 0      => [:dry_soil, :scorching, :mold, :snails]
  :fern, 1000, 400, 99, 0   => [:flooding, :scorching, :mold, :snails]
}

import ./helpers { ground_of }
import ./world { room_air }

fn a_week_on(patch: Patch) -> World {
  var world = ground_of(patch), dice = Dice(1, 0)
  for _ in 0..7 * 24 { decay(edit world, edit dice) }
  world
}

test "fallen leaves return as soil" {
  patch = a_week_on(Patch { water: 500, litter: 400 }).patches[0]
  expect patch.litter < 400 and patch.humus > 10 and patch.mold == 0
}

test "soil uses oxygen, and gives off carbon dioxide" {
  air = a_week_on(Patch { water: 700, humus: 400 }).air
  expect air.oxygen < room_air.oxygen and air.carbon_dioxide > room_air.carbon_dioxide
}

expect a_week_on(Patch { water: 900, litter: 400 }).patches[0].mold > 60
expect a_week_on(Patch { water: 900, litter: 50 }).patches[0].mold == 0
expect a_week_on(Patch { litter: 400 }).patches[0] == Patch { litter: 400 }

import ./climate { Setting }
import ./helpers { ground_of }
import ./layout { lean, spots }
import ./world { Patch }

fn wet_ground(moisture: Int, gravel: Int) -> World {
  World { ..ground_of(Patch { water: moisture * 10 }), gravel }
}

fn after_days(take world: World, setting: Setting, days: Int) -> World {
  for hour in 0..days * 24 {
    var dice = Dice(1, hour)
    cycle_water(edit world, Climate(setting, hour % 72, 1), edit dice)
  }

  world
}

fn moisture_toward(world: World, bearing: Int) -> Int {
  side = spots.filter(spot => lean(spot, bearing) > 40)
  side.sum(spot => world.moisture_at(spot)) / side.size
}

test "even ground becomes dry on the sunny side and damp across from it" {
  world = after_days(wet_ground(60, 2), Setting { sill: :east }, 20)
  expect moisture_toward(world, -80) < 55
  expect moisture_toward(world, 100) > 65
}

test "turning the jar round swaps its neighborhoods" {
  settled = after_days(wet_ground(60, 2), Setting { sill: :east }, 20)
  world = after_days(settled, Setting { sill: :east, turn: 12 }, 30)
  expect moisture_toward(world, -80) > 65
  expect moisture_toward(world, 100) < 55
}

test "a damp morning's dew is on the shady glass alone" {
  var world = wet_ground(60, 2)
  world.air.vapor = 850
  condense(edit world, Climate(Setting { sill: :east }, 9, 1))
  expect world.beads[7] > 0 and world.beads[19] == 0
}

test "heavy beads run down to the patch below them" {
  var world = World { soil: 2 }, dice = Dice(1, 0)
  world.beads[3] = 300
  world.beads[4] = 100
  run_down(edit world, edit dice)
  expect (world.beads[3], world.patches[40].water) == (150, 150)
  expect (world.beads[4], world.patches[41].water) == (100, 0)
}

test "gravel saves soil from being waterlogged" {
  expect after_days(wet_ground(115, 0), Setting {}, 2).moisture_at(0) > 100
  expect after_days(wet_ground(115, 3), Setting {}, 2).moisture_at(0) <= 90
}

test "dry soil draws water up from the gravel" {
  world = after_days(World { ..wet_ground(10, 2), reservoir: 6000 }, Setting {}, 5)
  expect world.reservoir == 0 and world.moisture_at(0) > 12
}

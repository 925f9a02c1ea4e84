// The water cycle. Water evaporates from warm ground, beads on the coolest glass, and runs back
// down to the ground below it. It seeps sideways only slowly, so one side of the jar ends up damp
// and the other dry.
import ./climate { Climate }
import ./dice { Dice }
import ./layout { Pane, neighbors, pane_count, patch_count, spot_below }
import ./units { Units, transfer }
import ./world { World, capacity, same_animals, same_matter, same_plants }

// Beads that have grown past this may run down their pane, and by twice this they're sure to.
pub const heavy_beads = 120

// In an hour, two neighbors even out one part in this many of their difference.
const seepage = 100

// Gravel gives its water back to soil whose moisture is below this.
const wicking_moisture = 40

// Whether each pane that has gained water is cooler than the one across the jar from it.
pub spec fn only_cool_glass_gained(climate: Climate, before: World, after: World) -> Bool {
  every pane in 0..pane_count {
    after.beads[pane] <= before.beads[pane] or is_cooler_than_across(pane, climate)
  }
}

spec fn is_cooler_than_across(pane: Pane, climate: Climate) -> Bool {
  climate.glass_warmth(pane) < climate.glass_warmth(if pane < 12 { pane + 12 } else { pane - 12 })
}

pub fn cycle_water(edit world: World, climate: Climate, edit dice: Dice) {
  claim same_matter(old world, world)
  claim same_animals(old world, world) and same_plants(old world, world)
  claim only_cool_glass_gained(climate, old world, world)

  evaporate(edit world, climate)
  clear_warm_glass(edit world, climate)
  condense(edit world, climate)
  run_down(edit world, edit dice)
  seep(edit world)
  drain(edit world)
}

// The most vapor that the jar's air can hold at this warmth.
fn saturation(warmth: Int) -> Int { 200 + 3 * max(warmth, 0) }

fn evaporate(edit world: World, climate: Climate) {
  claim same_matter(old world, world)

  vapor = world.air.vapor
  for spot in 0..patch_count {
    dryness = saturation(climate.warmth_at(spot)) - vapor
    wanted = dryness * min(world.moisture_at(spot), 100) / 3000
    transfer(edit world.patches[spot].water, edit world.air.vapor, wanted)
  }
}

// The sun dries the glass that it shines on, even in damp air.
fn clear_warm_glass(edit world: World, climate: Climate) {
  claim same_matter(old world, world)

  vapor = world.air.vapor
  for pane in 0..pane_count {
    dryness = saturation(climate.glass_warmth(pane)) - vapor
    sunned = if is_on_cool_side(pane, climate) { 0 } else { climate.sun / 4 }
    transfer(edit world.beads[pane], edit world.air.vapor, max(dryness / pane_count, sunned))
  }
}

// Damp air sinks down the cooler half of the glass, and each pane there takes the vapor that its
// share of the air can no longer hold.
fn condense(edit world: World, climate: Climate) {
  claim same_matter(old world, world)

  // A pane gains water only if it's cooler than the one across the jar from it.
  claim every pane in 0..pane_count {
    world.beads[pane] == old world.beads[pane] or is_cooler_than_across(pane, climate)
  }

  vapor = world.air.vapor
  for pane in 0..pane_count {
    if not is_on_cool_side(pane, climate) { continue }
    transfer(edit world.air.vapor, edit world.beads[pane], dew(vapor, climate.glass_warmth(pane)))
  }
}

fn is_on_cool_side(pane: Pane, climate: Climate) -> Bool {
  climate.glass_warmth(pane) < climate.glass_warmth((pane + pane_count / 2) % pane_count)
}

fn dew(vapor: Int, warmth: Int) -> Int { max(0, vapor - saturation(warmth)) / pane_count }

pub proof fn cooler_glass_gets_at_least_as_much_dew(vapor: Units, cooler: i16, warmer: i16) {
  require cooler <= warmer
  claim dew(vapor, cooler) >= dew(vapor, warmer)
}

fn run_down(edit world: World, edit dice: Dice) {
  claim same_matter(old world, world)

  for pane in 0..pane_count {
    beads = world.beads[pane]
    if beads > heavy_beads + dice.below(heavy_beads) {
      transfer(edit world.beads[pane], edit world.patches[spot_below(pane)].water, beads / 2)
    }
  }
}

fn seep(edit world: World) {
  claim same_matter(old world, world)

  for spot in 0..patch_count {
    for other in neighbors(spot) {
      flow = max(0, world.patches[spot].water - world.patches[other].water) / seepage
      world.patches[spot].water -= flow
      world.patches[other].water += flow
    }
  }
}

// Soil that's too wet drains into the gravel while that has room, and dry soil draws on it.
fn drain(edit world: World) {
  claim same_matter(old world, world)

  for spot in 0..patch_count {
    if world.moisture_at(spot) < wicking_moisture {
      transfer(edit world.reservoir, edit world.patches[spot].water, 1)
    } else {
      excess = world.patches[spot].water - capacity(world.soil) * 9 / 10
      room = world.reservoir_capacity() - world.reservoir
      transfer(edit world.patches[spot].water, edit world.reservoir, min(excess / 8, room))
    }
  }
}
